// Whether the ballots that are still unsettled could move a seat.
part proofs/outlook

import ./seats { Seats, Share, Sharing, Votes, holds_off, is_as_close, is_fair, share_seats }

// A list's shortest way to another seat: with this many more `votes` it would take the last seat of
// one of the lists at `holders`, or else tie for it. There are several if their last quotients are
// equal, and then it's not for the program to say which would lose.
pub data Challenge { holders: List<Size>, votes: Int, only_ties: Bool }

// Returns none if no other list holds a seat.
pub fn challenge(shares: [Share], list: Size) -> Challenge? {
  require list < shares.size

  var weakest: Size? = none
  for other, share in shares {
    if other == list or share.seats == 0 { continue }
    if weakest is some(so_far) and not shares[so_far].last().beats(share.last()) { continue }
    weakest = other
  }

  holder = try weakest
  var holders = List<Size>()
  for other, share in shares {
    if other == list or share.seats == 0 { continue }
    if not share.last().beats(shares[holder].last()) { holders.push(other) }
  }

  target = shares[holder].votes * (shares[list].seats + 1)
  Challenge {
    holders,
    votes: target.ceil_div(shares[holder].seats) - shares[list].votes,
    only_ties: target % shares[holder].seats == 0,
  }
}

// Returns whether some way of settling the ballots would change a list's seats, or make or break a
// tie. A seat is most at risk when they all go to one rival, so only those cases are tried.
pub fn could_move(sharing: Sharing, unsettled: Votes) -> Bool {
  if unsettled == 0 { return false }
  shares = sharing.shares
  if sharing.tied_seats > 0 or not shares.any(share => share.votes > 0) { return true }

  any holder in 0..shares.size {
    any rival in 0..shares.size {
      holder != rival and could_reach(shares[rival], shares[holder], unsettled)
    }
  }
}

fn could_reach(rival: Share, holder: Share, extra: Votes) -> Bool {
  holder.seats > 0 and (rival.votes + extra) * holder.seats >= holder.votes * (rival.seats + 1)
}

// If no seat is said to be able to move, then none does, and no tie arises, even if every list
// gains as many votes as there are unsettled ballots.
pub proof fn safe_seats_stay(now: [Votes], later: [Votes], seats: Seats, unsettled: Votes) {
  require unsettled > 0 and later.size == now.size
  require every list in 0..now.size { now[list] <= later[list] <= now[list] + unsettled }

  claim if share_seats(now, seats) returns before and share_seats(later, seats) returns after {
    if could_move(before, unsettled) returns moves and not moves {
      after.tied_seats == 0
        and every list in 0..now.size { after.shares[list].seats == before.shares[list].seats }
    }
  }

  if share_seats(now, seats) returns before and share_seats(later, seats) returns after {
    if could_move(before, unsettled) returns moves and not moves {
      margins_hold(before, after, seats, unsettled)
    }
  }
}
