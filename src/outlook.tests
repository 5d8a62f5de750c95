import ./samples { share_freely }
import ./seats { Seats }

test "a seat can move once the unsettled ballots close the gap" {
  sharing = share_freely([50, 23], 2)
  expect challenge(sharing.shares, 1) == Challenge { holders: [0], votes: 2, only_ties: true }
  expect challenge(sharing.shares, 0) is none
  expect not could_move(sharing, 1)
  expect could_move(sharing, 2)
}

expect could_move(share_freely([5, 5], 1), 1)
expect could_move(share_freely([0, 0], 1), 1)
expect not could_move(share_freely([5, 5], 1), 0)
expect not could_move(share_freely([1], 3), 1000)

type FewVotes = Int where 0 <= it <= 20
type FewSeats = Int where 1 <= it <= 7
type FewUnsettled = Int where 0 <= it <= 5

fn outcome(votes: [Int], seats: Seats) -> List<(Size, Bool)> {
  sharing = share_freely(votes.map(count => Votes(count)), seats)
  sharing.shares.map(share => (share.seats, share.is_tied))
}

test "it matches trying every ruling" (few: [FewVotes; 3], seats: FewSeats, open: FewUnsettled) {
  now = outcome([few[0], few[1], few[2]], seats)
  var moves = false
  for a in 0..=open {
    for b in 0..=open - a {
      for c in 0..=open - a - b {
        if outcome([few[0] + a, few[1] + b, few[2] + c], seats) != now { moves = true }
      }
    }
  }

  expect could_move(share_freely(few.map(count => Votes(count)), seats), open) == moves
}

test "a challenge has the fewest votes that reach a seat" (few: [FewVotes; 3], seats: FewSeats) {
  sharing = share_freely(few.map(count => Votes(count)), seats)
  if sharing.tied_seats > 0 { return }
  found = challenge(sharing.shares, 0) else return

  now = outcome([few[0], few[1], few[2]], seats)
  expect outcome([few[0] + found.votes - 1, few[1], few[2]], seats) == now
  later = outcome([few[0] + found.votes, few[1], few[2]], seats)

  // Where there are fewer votes than seats, one vote can take several.
  expect if found.only_ties { later[0] == (now[0].0, true) } else { later[0].0 > now[0].0 }
  expect not found.holders.is_empty()
  expect found.holders.all(holder => later[holder].0 < now[holder].0)
}
