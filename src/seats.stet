// Shares seats by the highest quotients (D'Hondt's method): each list's votes are divided by one,
// two, three and so on, and the highest results win.

// SPEC.md gives no limits. These are far above any workplace's, and keep a slip of the finger from
// filling the memory.
pub const max_ballots = 999_999
pub const max_seats = 999

pub type Votes = Int where 0 <= it <= max_ballots
pub type Seats = Int where 1 <= it <= max_seats
pub type Minimum = Int where 0 <= it <= max_seats
pub type Divisor = Size where it >= 1

// A list's votes divided by a whole number. The division is never carried out.
pub data Quotient { votes: Votes, divisor: Divisor }

pub fn Quotient.beats(self, other: Quotient) -> Bool {
  i128(@votes) * other.divisor > i128(other.votes) * @divisor
}

pub spec fn Quotient.is_at_least(self, other: Quotient) -> Bool {
  @votes * other.divisor >= other.votes * @divisor
}

// The numbers that one list's votes are divided by. They rise, so its quotients fall.
pub type Divisors { pub readonly numbers: Frozen<List<Divisor>> }
  claim is_rising(@numbers.value)

pub spec fn is_rising(numbers: [Divisor]) -> Bool {
  every i in 0..numbers.size {
    every j in 0..i { numbers[j] < numbers[i] }
  }
}

pub fn Divisors.new(take numbers: List<Divisor>) -> Divisors {
  proved require is_rising(numbers)

  Divisors { numbers: Frozen.of(numbers) }
}

// This many whole numbers in a row, of which the first is `used + 1`.
pub fn Divisors.after(used: Size, size: Size) -> Divisors {
  proved require used + size <= 1 << 48

  claim never panics
  claim result.are_after(used, size)

  Divisors.new(List.filled_by(size, at => Divisor(used + at + 1)))
}

pub spec fn Divisors.are_after(self, used: Int, size: Int) -> Bool {
  @size() == size and every at in 0..size { @numbers.value[at] == used + at + 1 }
}

pub fn Divisors.size(self) -> Size { @numbers.value.size }

// One list's part of the result. `seats` are those that it has won outright. If it `is_tied`, it
// competes for one more.
pub data Share { votes: Votes, divisors: Divisors, seats: Size = 0, is_tied: Bool = false }

// Its highest quotient is at 0.
pub fn Share.quotient(self, at: Size) -> Quotient {
  require at < @divisors.size()

  Quotient { votes: @votes, divisor: @divisors.numbers.value[at] }
}

pub fn Share.has_next(self) -> Bool { @seats < @divisors.size() }

// The quotient that would win this list one more seat.
pub fn Share.next(self) -> Quotient {
  require @has_next()

  @quotient(@seats)
}

// The quotient that won this list its last seat.
pub fn Share.last(self) -> Quotient {
  require 0 < @seats <= @divisors.size()

  @quotient(@seats - 1)
}

// `shares` are in the order of the lists. The tied lists compete for `tied_seats`, and no list with
// votes has a quotient left for `vacant_seats`.
pub data Sharing { shares: List<Share>, tied_seats: Size = 0, vacant_seats: Size = 0 }

// The divisor that wins a list this seat, counting from 1.
pub spec fn Share.divisor_of(self, seat: Int) -> Int {
  @divisors.numbers.value.get(seat - 1) else 0
}

pub spec fn Share.is_used_up(self) -> Bool { @seats >= @divisors.size() }

// The last quotient with which `a` won is above the best that `b` has left, if there are both.
pub spec fn holds_off(a: Share, b: Share) -> Bool {
  a.seats == 0
    or b.is_used_up()
    or a.votes * b.divisor_of(b.seats + 1) > b.votes * a.divisor_of(a.seats)
}

// The best quotient that `a` has left is at least any that `b` has left.
pub spec fn is_as_close(a: Share, b: Share) -> Bool {
  b.is_used_up() or a.votes * b.divisor_of(b.seats + 1) >= b.votes * a.divisor_of(a.seats + 1)
}

pub spec fn leads(a: Share, shares: [Share]) -> Bool {
  a.votes > 0 and not a.is_used_up() and every b in shares { is_as_close(a, b) }
}

// What SPEC.md asks of the seats.
pub spec fn is_fair(sharing: Sharing, seats: Int) -> Bool {
  shares = sharing.shares

  // Each seat is won, tied or vacant.
  shares.sum(share => share.seats) + sharing.tied_seats + sharing.vacant_seats == seats
    // Each takes a quotient of its own, and a list that nobody voted for gets none.
    and (every a in shares {
      a.seats <= a.divisors.size() and (a.votes > 0 or a.seats == 0)
    })
    // A quotient that won a seat is strictly above all that didn't, so no tie has been broken.
    and (every a in shares {
      every b in shares { holds_off(a, b) }
    })
    // The tied lists are just those with the highest quotient that's left.
    and (every a in shares { a.is_tied == (sharing.tied_seats > 0 and leads(a, shares)) })
    // It's a tie only if there aren't enough seats for them all.
    and (sharing.tied_seats == 0 or shares.count(share => share.is_tied) > sharing.tied_seats)
    // A seat is vacant only if no list could take it.
    and (sharing.vacant_seats == 0 or every a in shares { a.votes == 0 or a.is_used_up() })
}

pub fn share_seats(votes: [Votes], divisors: [Divisors], seats: Size) -> Sharing {
  proved require divisors.size == votes.size

  claim never panics
  claim terminates
  claim result.shares.size == votes.size
  claim every list in 0..votes.size {
    result.shares[list].votes == votes[list] and result.shares[list].divisors == divisors[list]
  }

  claim is_fair(result, seats)

  // A list that nobody voted for gets nothing, not even a place in a tie.
  claim every share in result.shares { share.votes > 0 or (share.seats == 0 and not share.is_tied) }

  var shares = List.filled_by(votes.size, at => Share { votes: votes[at], divisors: divisors[at] })
  var left = seats

  // Lists whose quotients are equal take their seats together, so their order can't matter.
  while left > 0 {
    decreases left
    invariant shares.size == votes.size
    invariant every list in 0..votes.size {
      shares[list].votes == votes[list] and shares[list].divisors == divisors[list]
    }

    invariant shares.sum(share => share.seats) + left == seats
    invariant is_under_way(shares)
    invariant every share in shares { not share.is_tied }

    marked = mark_leaders(shares) else return Sharing { shares, vacant_seats: left }
    leaders = marked.count(share => share.is_tied)
    if leaders > left { return Sharing { shares: marked, tied_seats: left } }
    shares = seat_leaders(marked)
    left -= leaders
  }

  Sharing { shares }
}

// The seats that have been given so far are right.
spec fn is_under_way(shares: [Share]) -> Bool {
  every a in shares {
    a.seats <= a.divisors.size()
      and (a.votes > 0 or a.seats == 0)
      and every b in shares { holds_off(a, b) }
  }
}

// Marks as tied the lists whose next quotient is the highest, even if that's just one. Returns none
// if no list with votes has a quotient left.
fn mark_leaders(shares: [Share]) -> List<Share>? {
  claim never panics
  claim if result is some(marked) {
    marked.any(share => share.is_tied)
      and marked.size == shares.size
      and (every list in 0..shares.size {
        marked[list] == Share { ..shares[list], is_tied: marked[list].is_tied }
      })
      and marked.sum(share => share.seats) == shares.sum(share => share.seats)
      and every a in marked { a.is_tied == leads(a, marked) }
  } else {
    every share in shares { share.votes == 0 or share.is_used_up() }
  }

  highest = try highest_left(shares)
  shares.map(share => Share {
    ..share,
    is_tied: share.has_next() and not highest.beats(share.next()),
  })
}

fn highest_left(shares: [Share]) -> Quotient? {
  claim never panics
  claim if result is some(best) {
    best.votes > 0
      and (any share in shares { share.has_next() and share.next() == best })
      and every share in shares { share.is_used_up() or best.is_at_least(share.next()) }
  } else {
    every share in shares { share.votes == 0 or share.is_used_up() }
  }

  var highest = Quotient { votes: 0, divisor: 1 }
  for share in shares {
    if share.has_next() and share.next().beats(highest) { highest = share.next() }
  }

  if highest.votes > 0 { highest } else { none }
}

fn seat_leaders(marked: [Share]) -> List<Share> {
  proved require every a in marked { a.is_tied == leads(a, marked) }
  proved require is_under_way(marked)

  claim never panics
  claim result.size == marked.size
  claim every list in 0..marked.size {
    result[list].votes == marked[list].votes and result[list].divisors == marked[list].divisors
  }

  claim result.sum(share => share.seats)
    == marked.sum(share => share.seats) + marked.count(share => share.is_tied)
  claim is_under_way(result)
  claim every share in result { not share.is_tied }

  marked.map(share => Share { ..share, seats: share.seats + Int(share.is_tied), is_tied: false })
}
