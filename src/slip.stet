// Guesses where the passes are out of step, because a paper was skipped or keyed twice.
import ./ballot { Ballot, Number }

// The first and last ballots of a slip on which the passes differ.
pub data Slip { first: Number, last: Number }

// Where the first pass has the second's entry: 1 for the next ballot, or -1 for the previous.
type Shift = Int where it == 1 or it == -1

const min_differences = 4

// Of several slips, it picks the lowest first number, and then the highest last.
pub fn find_slip(ballots: [Ballot]) -> Slip? {
  behind = first_slip(ballots, -1)
  ahead = first_slip(ballots, 1) else return behind
  if behind is some(other) and (other.first, -other.last) < (ahead.first, -ahead.last) {
    return other
  }

  ahead
}

// This runs for every frame, so it measures only the stretches in which a recheck is awaited.
fn first_slip(ballots: [Ballot], shift: Shift) -> Slip? {
  var at: Size = 0
  while at < ballots.size {
    if ballots[at].standing() == :awaits(:recheck) and is_shifted(ballots, at, shift) {
      (start, end) = stretch_around(ballots, at, shift)
      if differences(ballots, start, end) is some(slip) { return slip }
      at = end
    } else {
      at += 1
    }
  }

  none
}

fn is_shifted(ballots: [Ballot], at: Size, shift: Shift) -> Bool {
  neighbor = ballots.get(at + shift) else return false
  neighbor.first_pass is not none and neighbor.first_pass == ballots[at].second_pass
}

// Returns the stretch's first position, and the one after its last.
fn stretch_around(ballots: [Ballot], at: Size, shift: Shift) -> (Size, Size) {
  var start = at, end: Size = at + 1
  while start > 0 and is_shifted(ballots, start - 1, shift) { start -= 1 }
  while end < ballots.size and is_shifted(ballots, end, shift) { end += 1 }
  (start, end)
}

// Returns none if the passes differ on too few of the stretch's ballots.
fn differences(ballots: [Ballot], start: Size, end: Size) -> Slip? {
  stretch = ballots[start..end]
  if stretch.count(ballot => ballot.is_disputed()) < min_differences { return none }
  first = try stretch.find_where(ballot => ballot.is_disputed())
  last = try stretch.find_last_where(ballot => ballot.is_disputed())
  Slip { first: start + first + 1, last: start + last + 1 }
}
