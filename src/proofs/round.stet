// The steps that prove `seats_fill_the_council`.
part of round

spec fn is_among(winners: [Number], position: Int) -> Bool {
  any winner in winners { winner == position + 1 }
}

pub proof fn winners_add_up(shares: [Share], winners: [Number]) {
  require every list in winners { list <= shares.size }
  require every i in 0..winners.size {
    every j in 0..i { winners[i] != winners[j] }
  }

  claim range_list(0, shares.size).sum(list => shares[list].seats + Int(is_among(winners, list)))
    == shares.sum(share => share.seats) + winners.size

  winners_are_counted(shares.size, winners)
}

proof fn winners_are_counted(list_count: Int, winners: [Number]) {
  require list_count >= 0 and every list in winners { list <= list_count }
  require every i in 0..winners.size {
    every j in 0..i { winners[i] != winners[j] }
  }

  claim range_list(0, list_count).count(list => is_among(winners, list)) == winners.size

  if winners.last() is some(last) {
    rest = winners[..winners.size - 1]
    winners_are_counted(list_count, rest)
    count_differs_at(
      range_list(0, list_count),
      last - 1,
      list => is_among(winners, list),
      list => is_among(rest, list),
    )
  }
}
