// The seats as a committee would work them out on paper. It shares no code with the program.

// Each divisor from 1 to 10 divides this, so for up to nine seats the quotients are whole numbers.
const common_multiple = 2520

// `list` is a position, and `value` is in units of 1 / common_multiple.
pub data Division { list: Int, divisor: Int, value: Int }

// Returns the quotients of the lists that have a vote, highest first, and then in the lists' order.
pub fn divisions(votes: [Int]) -> List<Division> {
  var all = List<Division>()
  for list, count in votes {
    if count == 0 { continue }
    for divisor in 1..=10 {
      all.push(Division { list, divisor, value: count * common_multiple / divisor })
    }
  }

  all.sorted_by(division => (-division.value, division.list))
}

pub data Holding { won: Int, is_tied: Bool }

// Returns what each list has before the committee decides any tie.
pub fn holdings(votes: [Int], seats: Int) -> List<Holding> {
  all = divisions(votes)
  List.filled_by(votes.size, list => {
    own = all.filter(division => division.list == list)
    Holding {
      won: own.count(division => division.value > all[seats].value),
      is_tied: own.any(division => all[seats - 1].value == division.value == all[seats].value),
    }
  })
}

// Every way that three lists can have up to this many votes each.
pub fn small_votes(most: Int) -> List<List<Int>> {
  base = most + 1
  List.filled_by(base.pow(3), n => [n % base, n / base % base, n / base / base])
}

// Tries every way of giving some of the unsettled ballots to the three lists.
pub fn verdict(votes: [Int], seats: Int, unsettled: Int) -> Str {
  now = holdings(votes, seats)
  moves = small_votes(unsettled).any(gains => {
    gains.sum() <= unsettled
      and holdings(List.filled_by(3, list => votes[list] + gains[list]), seats) != now
  })

  if moves { "COULD move a seat." } else { "can't move a seat." }
}
