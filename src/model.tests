// The seats and the slips as a committee would work them out on paper. It shares no code with the
// program.

// Each divisor from 1 to 10 divides this, so for up to nine seats the quotients are whole numbers.
const common_multiple = 2520

// `list` is a position, and `value` is in units of 1 / common_multiple.
pub data Division { list: Int, divisor: Int, value: Int }

// Returns the quotients of the lists that have a vote, highest first, and then in the lists' order.
pub fn divisions(votes: [Int]) -> List<Division> {
  var all = List<Division>()
  for list, count in votes {
    if count == 0 { continue }
    for divisor in 1..=10 {
      all.push(Division { list, divisor, value: count * common_multiple / divisor })
    }
  }

  all.sorted_by(division => (-division.value, division.list))
}

pub data Holding { won: Int, is_tied: Bool }

// Returns what each list has before the committee decides any tie.
pub fn holdings(votes: [Int], seats: Int) -> List<Holding> {
  all = divisions(votes)
  List.filled_by(votes.size, list => {
    own = all.filter(division => division.list == list)
    Holding {
      won: own.count(division => division.value > all[seats].value),
      is_tied: own.any(division => all[seats - 1].value == division.value == all[seats].value),
    }
  })
}

// Every way that three lists can have up to this many votes each.
pub fn small_votes(most: Int) -> List<List<Int>> {
  base = most + 1
  List.filled_by(base.pow(3), n => [n % base, n / base % base, n / base / base])
}

// Tries every way of giving some of the unsettled ballots to the three lists.
pub fn verdict(votes: [Int], seats: Int, unsettled: Int) -> Str {
  now = holdings(votes, seats)
  moves = small_votes(unsettled).any(gains => {
    gains.sum() <= unsettled
      and holdings(List.filled_by(3, list => votes[list] + gains[list]), seats) != now
  })

  if moves { "COULD move a seat." } else { "can't move a seat." }
}

// A candidate, or a quotient, by its list and its divisor.
pub data Entrant { list: Int, place: Int, value: Int, is_marked: Bool }

// Who is chosen outright under one rule, and who ties for the `open` places that are left.
pub data Cut { chosen: List<(Int, Int)>, tied: List<(Int, Int)> = [], open: Int = 0 }

// `elected` is none while the last cut has an open tie.
pub data Paper { cuts: List<Cut> = [], ties_decided: Size = 0, elected: List<(Int, Int)>? = none }

fn ids(entrants: [Entrant]) -> List<(Int, Int)> {
  entrants.map(one => (one.list, one.place)).sorted()
}

// Takes this many from the front of the queue. Returns none at a tie that has no decision.
fn Paper.pick(edit self, queue: [Entrant], number: Int, decisions: [List<Int>]) -> List<Entrant>? {
  front = copy queue.first_items(number)
  if not (0 < number < queue.size and queue[number - 1].value == queue[number].value) {
    @cuts.push(Cut { chosen: ids(front) })
    return front
  }

  sure = front.filter(one => one.value != queue[number].value)
  tied = queue.filter(one => one.value == queue[number].value)
  @cuts.push(Cut { chosen: ids(sure), tied: ids(tied), open: number - sure.size })
  lists = try decisions.get(@ties_decided)
  @ties_decided += 1
  sure + tied.filter(one => lists.has(one.list))
}

// The three rules in README.md, one person at a time. `marks` says who on each list is marked, and
// `decisions` has the positions of the lists that are chosen in each tie that comes up.
pub fn on_paper(
  votes: [Int],
  marks: [List<Bool>],
  seats: Int,
  minimum: Int,
  decisions: [List<Int>],
) -> Paper {
  var all = List<Entrant>(), paper = Paper {}
  for list, count in votes {
    if count == 0 { continue }
    for at, is_marked in marks[list] {
      all.push(Entrant {
        list,
        place: at + 1,
        value: count * common_multiple / (at + 1),
        is_marked,
      })
    }
  }

  all.sort_by(one => -one.value)
  winners = paper.pick(all, seats, decisions) else return paper

  var waiting = all.filter(one => one.is_marked and not winners.has(one))
  missing = max(minimum - winners.count(one => one.is_marked), 0)
  unmarked = winners.filter(one => not one.is_marked).sorted_by(one => one.value)
  leaving = paper.pick(unmarked, min(missing, waiting.size), decisions) else return paper

  var elected = winners.filter(one => not leaving.has(one)), free = 0
  for leaver in leaving {
    if waiting.find_where(one => one.list == leaver.list) is some(at) {
      elected.push(waiting.remove(at))
    } else {
      free += 1
    }
  }

  // Each unused quotient, from the highest, would elect its list's first who is still waiting.
  var queue = List<Entrant>()
  for quotient in all.filter(one => not winners.has(one)) {
    at = waiting.find_where(one => one.list == quotient.list) else continue
    queue.push(Entrant { ..waiting.remove(at), value: quotient.value })
  }

  incoming = paper.pick(queue, free, decisions) else return paper
  paper.elected = ids(elected + incoming)
  paper
}

// The ballots that the warning names, by trying every stretch. Each text has a key for each ballot,
// or a dot where it has no entry for that step.
pub fn slip(first: Str, second: Str, rechecks: Str) -> (Int, Int)? {
  var slips = List<(Int, Int)>()
  for shift in [1, -1] {
    fits =
      List.filled_by(first.size, at => second[at] != '.' and first.get(at + shift) == second[at])
    for from in 0..fits.size {
      for to in from..fits.size {
        if fits[from..to + 1].has(false) { continue }
        if fits.get(from - 1) == true or fits.get(to + 1) == true { continue }
        differing =
          List.filled_by(to + 1 - from, at => from + at).filter(at => first[at] != second[at])
        if differing.size >= 4 and differing.any(at => rechecks[at] == '.') {
          slips.push((differing[0] + 1, differing[differing.size - 1] + 1))
        }
      }
    }
  }

  slips.sorted_by(found => (found.0, -found.1)).first()
}
