// The steps that prove `safe_seats_stay`.
part of outlook

// If the seats in `held` still hold off every rival under the votes in `fair`, they're its seats.
proof fn only_one_is_fair(held: [Share], fair: Sharing, seats: Int) {
  require held.size == fair.shares.size and is_fair(fair, seats)
  require every i in 0..held.size {
    held[i].divisors == fair.shares[i].divisors
      and held[i].seats <= held[i].divisors.size()
      and (held[i].seats == 0 or fair.shares[i].votes > 0)
  }

  require held.sum(share => share.seats) <= seats
  require held.sum(share => share.seats) == seats or every share in held { share.is_used_up() }
  require every i in 0..held.size {
    every j in 0..held.size {
      holds_off(
        Share { ..fair.shares[i], seats: held[i].seats },
        Share { ..fair.shares[j], seats: held[j].seats },
      )
    }
  }

  claim fair.tied_seats == 0
  claim every list in 0..held.size { fair.shares[list].seats == held[list].seats }

  if range_list(0, held.size).first_where(i => fair.shares[i].seats < held[i].seats)
      is some(loser) {
    // A list that gained, or is tied for a gain, would have had to reach the loser's seat.
    prove every j in 0..held.size {
      fair.shares[j].seats + Int(fair.shares[j].is_tied) <= held[j].seats
    } by {
      cannot_pass(fair.shares[j], held[j].seats, fair.shares[loser], held[loser].seats)
    }
  } else {
    totals_at_least(fair.shares, held)
  }
}

proof fn cannot_pass(rival: Share, rival_held: Size, loser: Share, loser_held: Size) {
  require loser.seats < loser_held <= loser.divisors.size()
  require rival.seats + Int(rival.is_tied) <= rival.divisors.size()
  require holds_off(Share { ..loser, seats: loser_held }, Share { ..rival, seats: rival_held })
  require holds_off(rival, loser) and (not rival.is_tied or is_as_close(rival, loser))

  claim rival.seats + Int(rival.is_tied) <= rival_held
}

proof fn totals_at_least(a: [Share], b: [Share]) {
  require a.size == b.size and every i in 0..a.size { a[i].seats >= b[i].seats }

  claim a.sum(share => share.seats) >= b.sum(share => share.seats)
  claim every i in 0..a.size {
    a.sum(share => share.seats) - a[i].seats + b[i].seats >= b.sum(share => share.seats)
  }
}
