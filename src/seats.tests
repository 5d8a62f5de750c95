import ./samples { share_freely }

fn won(votes: [Votes], seats: Seats) -> List<Size> {
  share_freely(votes, seats).shares.map(share => share.seats)
}

fn tied(votes: [Votes], seats: Seats) -> List<Bool> {
  share_freely(votes, seats).shares.map(share => share.is_tied)
}

expect won([100_000, 80_000, 30_000, 20_000], 8) == [4, 3, 1, 0]
expect won([0, 1], 5) == [0, 5]

test "a tie for the last seat is left open" {
  expect won([60, 30, 10], 2) == [1, 0, 0]
  expect tied([60, 30, 10], 2) == [true, true, false]
  expect share_freely([60, 30, 10], 2).tied_seats == 1
}

test "several seats can be tied" { expect share_freely([7, 7, 7], 5).tied_seats == 2 }

test "equal quotients that all win aren't a tie" {
  expect won([60, 30, 10], 3) == [2, 1, 0]
  expect share_freely([60, 30, 10], 3).tied_seats == 0
}

test "quotients that round to the same number are told apart" {
  // 500,999 / 500 is 1001.998, and 499,997 / 499 is 1001.997996.
  expect won([500_999, 499_997], 998) == [500, 498]
}

test "with no votes, no seat is given" {
  nothing = Share { votes: 0, divisors: Divisors.after(0, 4) }
  expect share_freely([0, 0], 3) == Sharing { shares: [nothing, nothing], vacant_seats: 3 }
}

test "a list that runs out of quotients leaves its seats to the others, or vacant" {
  divisors = [Divisors.after(0, 4), Divisors.after(0, 2), Divisors.after(0, 2)]
  (seats, first, vacant) = each((4, 2, 0), (7, 4, 1))
  sharing = share_seats([3, 20, 0], divisors, seats)
  expect sharing.shares.map(share => share.seats) == [first, 2, 0]
  expect sharing.vacant_seats == vacant
}

test "a list's divisors needn't start at one" {
  sharing = share_seats([10, 4], [Divisors.after(2, 1), Divisors.after(0, 1)], 1)
  expect sharing.shares.map(share => share.seats) == [0, 1]
}

type FewVotes = Int where 0 <= it <= 24
type FewSeats = Int where 1 <= it <= 9

// Each divisor from 1 to 10 divides this, so the model's quotients are whole numbers.
const common_multiple = 2520

test "it matches a table of all the quotients" (few: List<FewVotes>, seats: FewSeats) {
  var quotients = List<Int>()
  for count in few {
    for divisor in 1..=10 { quotients.push(count * common_multiple / divisor) }
  }

  quotients.sort_by(quotient => -quotient)
  if few.sum() == 0 { return }
  (last_in, first_out) = (quotients[seats - 1], quotients[seats])

  sharing = share_freely(few.map(count => Votes(count)), seats)
  for list, count in few {
    own = List.filled_by(10, at => count * common_multiple / (at + 1))
    expect sharing.shares[list].seats == own.count(quotient => quotient > first_out)
    expect sharing.shares[list].is_tied == (last_in == first_out and own.has(last_in))
  }

  expect sharing.tied_seats == seats - quotients.count(quotient => quotient > first_out)
}
