// The steps that prove `seats_add_up`.
part of round

proof fn decision_adds_up(round: Round) {
  require round.is_decided_by(round.chosen)

  spec shares = round.sharing.shares
  claim range_list(0, shares.size).sum(list => round.seats_of(list))
    == shares.sum(share => share.seats) + round.sharing.tied_seats

  winners_are_counted(shares.size, round.chosen)
}

proof fn winners_are_counted(list_count: Int, winners: [Number]) {
  require list_count >= 0 and every list in winners { list <= list_count }
  require every i in 0..winners.size {
    every j in 0..i { winners[i] != winners[j] }
  }

  claim range_list(0, list_count).count(list => is_among(winners, list)) == winners.size

  if winners.last() is some(last) {
    rest = winners[..winners.size - 1]
    winners_are_counted(list_count, rest)
    count_differs_at(
      range_list(0, list_count),
      last - 1,
      list => is_among(winners, list),
      list => is_among(rest, list),
    )
  }
}
