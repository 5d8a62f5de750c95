// Shares seats by the highest quotients (D'Hondt's method): each list's votes are divided by one,
// two, three and so on, and the highest results win.
part proofs/seats

// SPEC.md gives no limits. These are far above any workplace's, and keep a slip of the finger from
// filling the memory.
pub const max_ballots = 999_999
pub const max_seats = 999

pub type Votes = Int where 0 <= it <= max_ballots
pub type Seats = Int where 1 <= it <= max_seats

// A list's votes divided by a whole number. The division is never carried out.
pub data Quotient { votes: Votes, divisor: Size } where divisor >= 1

pub fn Quotient.beats(self, other: Quotient) -> Bool {
  @votes * other.divisor > other.votes * @divisor
}

pub spec fn Quotient.is_at_least(self, other: Quotient) -> Bool {
  @votes * other.divisor >= other.votes * @divisor
}

// One list's part of the result. `seats` are those that it has won outright. If it `is_tied`, it
// competes for one more.
pub data Share { votes: Votes, seats: Size = 0, is_tied: Bool = false }

// The quotient that would win this list one more seat.
pub fn Share.next(self) -> Quotient { Quotient { votes: @votes, divisor: @seats + 1 } }

// The quotient that won this list its last seat.
pub fn Share.last(self) -> Quotient {
  require @seats > 0

  Quotient { votes: @votes, divisor: @seats }
}

// `shares` are in the order of the lists. The tied lists compete for `tied_seats`.
pub data Sharing { shares: List<Share>, tied_seats: Size = 0 }

// a.votes / a.seats > b.votes / (b.seats + 1), if a has a seat.
pub spec fn holds_off(a: Share, b: Share) -> Bool {
  a.seats == 0 or a.votes * (b.seats + 1) > b.votes * a.seats
}

// a.votes / (a.seats + 1) >= b.votes / (b.seats + 1)
pub spec fn is_as_close(a: Share, b: Share) -> Bool {
  a.votes * (b.seats + 1) >= b.votes * (a.seats + 1)
}

// What SPEC.md asks of the seats, given that some list has a vote.
pub spec fn is_fair(sharing: Sharing, seats: Int) -> Bool {
  shares = sharing.shares

  // Each seat is either won or tied.
  shares.sum(share => share.seats) + sharing.tied_seats == seats
    // A quotient that won a seat is strictly above all that didn't, so no tie has been broken.
    and (every a in shares {
      every b in shares { holds_off(a, b) }
    })
    // The tied lists are just those with the highest quotient that's left.
    and (every a in shares {
      a.is_tied == (sharing.tied_seats > 0 and every b in shares { is_as_close(a, b) })
    })
    // It's a tie only if there aren't enough seats for them all.
    and (sharing.tied_seats == 0 or shares.count(share => share.is_tied) > sharing.tied_seats)
}

pub fn share_seats(votes: [Votes], seats: Seats) -> Sharing {
  claim never panics
  claim terminates
  claim result.shares.size == votes.size
  claim every list in 0..votes.size { result.shares[list].votes == votes[list] }
  claim if votes.any(count => count > 0) { is_fair(result, seats) } else { result.tied_seats == 0 }

  // A list that nobody voted for gets nothing, not even a place in a tie.
  claim every share in result.shares { share.votes > 0 or (share.seats == 0 and not share.is_tied) }

  var shares = votes.map(count => Share { votes: count }), left: Size = seats
  if not votes.any(count => count > 0) { return Sharing { shares } }

  // Lists whose quotients are equal take their seats together, so their order can't matter.
  while left > 0 {
    decreases left
    invariant shares.size == votes.size
    invariant every list in 0..votes.size { shares[list].votes == votes[list] }
    invariant shares.sum(share => share.seats) + left == seats
    invariant every a in shares {
      every b in shares { holds_off(a, b) }
    }

    invariant every share in shares { not share.is_tied }

    marked = mark_leaders(shares)
    leaders = marked.count(share => share.is_tied)
    if leaders > left { return Sharing { shares: marked, tied_seats: left } }
    shares = seat_leaders(marked)
    left -= leaders
  }

  Sharing { shares }
}

// A list with more votes never has fewer seats, even if the committee gives its rival a tied one.
pub proof fn more_votes_never_lose(sharing: Sharing, seats: Seats, more: Share, fewer: Share) {
  require is_fair(sharing, seats) and sharing.shares.has(more) and sharing.shares.has(fewer)
  require more.votes > fewer.votes

  claim more.seats >= fewer.seats + Int(fewer.is_tied)
}

// Marks as tied the lists whose next quotient is the highest, even if that's just one.
fn mark_leaders(shares: [Share]) -> List<Share> {
  proved require shares.size > 0 and every share in shares { share.seats <= max_seats }

  claim never panics
  claim result.any(share => share.is_tied)
  claim result.size == shares.size
  claim every list in 0..shares.size {
    result[list].votes == shares[list].votes and result[list].seats == shares[list].seats
  }

  claim result.sum(share => share.seats) == shares.sum(share => share.seats)
  claim every a in result {
    a.is_tied == every b in result { is_as_close(a, b) }
  }

  proof some_list_leads(shares)
  shares.map(share => Share {
    ..share,
    is_tied: not shares.any(other => other.next().beats(share.next())),
  })
}

fn seat_leaders(marked: [Share]) -> List<Share> {
  proved require every a in marked {
    a.is_tied == every b in marked { is_as_close(a, b) }
  }

  proved require every a in marked {
    every b in marked { holds_off(a, b) }
  }

  proved require marked.any(share => share.votes > 0)
  proved require every share in marked { share.seats <= max_seats }

  claim never panics
  claim result.size == marked.size
  claim every list in 0..marked.size { result[list].votes == marked[list].votes }
  claim result.sum(share => share.seats)
    == marked.sum(share => share.seats) + marked.count(share => share.is_tied)
  claim every a in result {
    every b in result { holds_off(a, b) }
  }

  claim every share in result { not share.is_tied }

  marked.map(share => Share { votes: share.votes, seats: share.seats + Int(share.is_tied) })
}
