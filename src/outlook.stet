// Whether the ballots that are still unsettled could move a seat.
part proofs/outlook

import ./seats { Share, Sharing, Votes, holds_off, is_as_close, is_fair }

// A list's shortest way to another seat: with this many more `votes` it would take the last seat of
// one of the lists at `holders`, or else tie for it. There are several if their last quotients are
// equal, and then it's not for the program to say which would lose.
pub data Challenge { holders: List<Size>, votes: Int, only_ties: Bool }

// Returns none if the list has no quotient left, or no other list holds a seat.
pub fn challenge(shares: [Share], list: Size) -> Challenge? {
  require list < shares.size

  if not shares[list].has_next() { return none }
  var weakest: Size? = none
  for other, share in shares {
    if other == list or share.seats == 0 { continue }
    if weakest is some(so_far) and not shares[so_far].last().beats(share.last()) { continue }
    weakest = other
  }

  holder = try weakest
  var holders = List<Size>()
  for other, share in shares {
    if other == list or share.seats == 0 { continue }
    if not share.last().beats(shares[holder].last()) { holders.push(other) }
  }

  (last, next) = (shares[holder].last(), shares[list].next())
  target = last.votes * next.divisor
  Challenge {
    holders,
    votes: target.ceil_div(last.divisor) - next.votes,
    only_ties: target % last.divisor == 0,
  }
}

// Returns whether some way of settling the ballots would change a list's seats, or make or break a
// tie. A seat is most at risk when they all go to one rival, so only those cases are tried.
pub fn could_move(sharing: Sharing, unsettled: Votes) -> Bool {
  if unsettled == 0 { return false }
  shares = sharing.shares
  if sharing.tied_seats > 0 { return true }

  // A list that has no votes yet would take a vacant seat with its first.
  if sharing.vacant_seats > 0 { return shares.any(share => share.has_next()) }

  any holder in 0..shares.size {
    any rival in 0..shares.size {
      holder != rival and could_reach(shares[rival], shares[holder], unsettled)
    }
  }
}

fn could_reach(rival: Share, holder: Share, extra: Votes) -> Bool {
  holder.seats > 0
    and rival.has_next()
    and i128(rival.votes + extra) * holder.last().divisor
      >= i128(holder.votes) * rival.next().divisor
}

// The lists are the same, and each has gained no more than this many votes.
pub spec fn could_become(before: Sharing, after: Sharing, unsettled: Int) -> Bool {
  before.shares.size == after.shares.size and every list in 0..before.shares.size {
    (now, later) = (before.shares[list], after.shares[list])
    now.divisors == later.divisors and now.votes <= later.votes <= now.votes + unsettled
  }
}

// If no seat is said to be able to move, then none does, and no tie arises, even if every list
// gains as many votes as there are unsettled ballots.
pub proof fn safe_seats_stay(before: Sharing, after: Sharing, seats: Int, unsettled: Votes) {
  require is_fair(before, seats) and is_fair(after, seats)
  require unsettled > 0 and could_become(before, after, unsettled)
  require could_move(before, unsettled) returns _ and not could_move(before, unsettled)

  claim after.tied_seats == 0
  claim every list in 0..before.shares.size {
    after.shares[list].seats == before.shares[list].seats
  }

  only_one_is_fair(before.shares, after, seats)
}
