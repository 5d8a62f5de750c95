// Guesses where the passes are out of step, because a paper was skipped or keyed twice.
import ./ballot { Ballot, Number }

// The first and last ballots of a slip on which the passes differ.
pub data Slip { first: Number, last: Number }

// Where the first pass has the second's entry: 1 for the next ballot, or -1 for the previous.
type Shift = Int where it == 1 or it == -1

const min_differences = 4

// The rules, in README.md's terms. The code mustn't share these, or a mistake would change both.
spec fn repeats(ballots: [Ballot], at: Int, shift: Int) -> Bool {
  0 <= at < ballots.size
    and 0 <= at + shift < ballots.size
    and ballots[at].second_pass is some(mark)
    and ballots[at + shift].first_pass == mark
}

// It's unbroken, and as long as it can be made. `end` is the position after its last ballot.
spec fn is_stretch(ballots: [Ballot], shift: Int, start: Int, end: Int) -> Bool {
  0 <= start < end <= ballots.size
    and (every at in start..end { repeats(ballots, at, shift) })
    and not repeats(ballots, start - 1, shift)
    and not repeats(ballots, end, shift)
}

spec fn is_slip(ballots: [Ballot], shift: Int, start: Int, end: Int) -> Bool {
  is_stretch(ballots, shift, start, end)
    and ballots[start..end].count(ballot => ballot.passes_differ()) >= 4
    and any at in start..end { ballots[at].passes_differ() and ballots[at].recheck is none }
}

// These are the stretch's first and last ballots on which the passes differ.
spec fn Slip.spans(self, ballots: [Ballot], start: Int, end: Int) -> Bool {
  0 <= start < @first <= @last <= end <= ballots.size
    and ballots[@first - 1].passes_differ()
    and ballots[@last - 1].passes_differ()
    and every at in start..end {
      if ballots[at].passes_differ() { @first <= at + 1 <= @last }
    }
}

spec fn Slip.is_in(self, ballots: [Ballot], shift: Int) -> Bool {
  any start in 0..ballots.size {
    any end in 0..=ballots.size {
      is_slip(ballots, shift, start, end) and @spans(ballots, start, end)
    }
  }
}

spec fn Slip.is_among(self, ballots: [Ballot]) -> Bool { @is_in(ballots, 1) or @is_in(ballots, -1) }

spec fn Slip.outranks(self, other: Slip) -> Bool {
  @first < other.first or (@first == other.first and @last >= other.last)
}

pub fn find_slip(ballots: [Ballot]) -> Slip? {
  claim never panics
  claim terminates

  // It only names a slip, and by the right two ballots.
  claim if result is some(named) { named.is_among(ballots) }

  // It misses none, and of several it picks the lowest first number, and then the highest last.
  claim every other: Slip {
    if other.is_among(ballots) { result is some(named) and named.outranks(other) }
  }

  // Nobody is sent to fewer than four papers, past the end of the box, or to work that's all done.
  claim if result is some(named) {
    named.first + 3 <= named.last <= ballots.size
      and any at in named.first - 1..named.last { ballots[at].standing() == :awaits(:recheck) }
  }

  behind = first_slip(ballots, -1)
  ahead = first_slip(ballots, 1) else return behind
  if behind is some(other) and (other.first, -other.last) < (ahead.first, -ahead.last) {
    return other
  }

  ahead
}

// This runs for every frame, so it measures only the stretches in which a recheck is awaited.
fn first_slip(ballots: [Ballot], shift: Shift) -> Slip? {
  claim never panics
  claim terminates
  claim if result is some(named) {
    named.is_in(ballots, shift) and named.first + 3 <= named.last
  }

  claim every other: Slip {
    if other.is_in(ballots, shift) { result is some(named) and named.outranks(other) }
  }

  var at: Size = 0
  while at < ballots.size {
    // No slip has a ballot before this one that awaits its recheck.
    invariant every start in 0..ballots.size {
      every end in 0..=ballots.size {
        if is_slip(ballots, shift, start, end) {
          every waiting in start..end {
            if ballots[waiting].passes_differ() and ballots[waiting].recheck is none {
              waiting >= at
            }
          }
        }
      }
    }

    if ballots[at].standing() == :awaits(:recheck) and is_shifted(ballots, at, shift) {
      (start, end) = stretch_around(ballots, at, shift)
      if differences(ballots, start, end) is some(slip) { return slip }
      at = end
    } else {
      at += 1
    }
  }

  none
}

fn is_shifted(ballots: [Ballot], at: Size, shift: Shift) -> Bool {
  proved require at < ballots.size

  claim result == repeats(ballots, at, shift)

  neighbor = ballots.get(at + shift) else return false
  neighbor.first_pass is not none and neighbor.first_pass == ballots[at].second_pass
}

// Returns the stretch's first position, and the one after its last.
fn stretch_around(ballots: [Ballot], at: Size, shift: Shift) -> (Size, Size) {
  proved require repeats(ballots, at, shift)

  claim never panics
  claim terminates
  claim result.0 <= at < result.1 and is_stretch(ballots, shift, result.0, result.1)

  var start = at, end: Size = at + 1
  while start > 0 and is_shifted(ballots, start - 1, shift) { start -= 1 }
  while end < ballots.size and is_shifted(ballots, end, shift) { end += 1 }
  (start, end)
}

// Returns none if the passes differ on too few of the stretch's ballots.
fn differences(ballots: [Ballot], start: Size, end: Size) -> Slip? {
  proved require start <= end <= ballots.size

  claim never panics
  claim terminates
  claim (result is none) == (ballots[start..end].count(ballot => ballot.passes_differ()) < 4)
  claim if result is some(named) {
    named.spans(ballots, start, end) and named.first + 3 <= named.last
  }

  stretch = ballots[start..end]
  if stretch.count(ballot => ballot.is_disputed()) < min_differences { return none }
  first = try stretch.find_where(ballot => ballot.is_disputed())
  last = try stretch.find_last_where(ballot => ballot.is_disputed())
  proof count_between(stretch, first, last)
  Slip { first: start + first + 1, last: start + last + 1 }
}

proof fn count_between(stretch: [Ballot], first: Int, last: Int) {
  require every at, ballot in stretch {
    if ballot.passes_differ() { first <= at <= last }
  }

  claim stretch.count(ballot => ballot.passes_differ())
    <= max(min(last + 1, stretch.size) - first, 0)

  if stretch.size > 0 { count_between(stretch[..stretch.size - 1], first, last) }
}
