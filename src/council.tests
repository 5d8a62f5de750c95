import ./count { Action, Count }
import ./model
import ./samples { Terms, example_slates, nominate, with_people, with_votes }

fn Count.seats(self) -> List<Size> { List.filled_by(3, list => @outcome().seats(list)) }

fn Count.elected(self) -> Text? {
  people = try @outcome().council.people
  winners = people.flat_map(list => list.filter(person => person.fate.is_elected))
  winners.map(person => Text(person.candidate.name)).join(" ")
}

expect with_people([10, 7, 4]).elected() == "S1 S2 O1"
expect with_people([3, 20, 0], 7).elected() == "S1 S2 S3 S4 O1 O2"
expect with_people([0, 0, 0]).elected() == ""

test "a short list loses seats, but only once every list has a candidate" {
  var count = with_votes([3, 20, 2], 4)
  for at, names in example_slates {
    expect count.seats() == [0, 4, 0] and count.elected() is none
    count.apply(nominate(at + 1, names))
  }

  expect count.seats() == [1, 2, 1] and count.elected() == "S1 O1 O2 D1"
}

test "the lowest unmarked winners step back, for their own list's candidates or another's" {
  (minimum, elected, seats) =
    each((1, "S1 S3 O1", [2, 1, 0]), (2, "S1 S3 D2", [2, 0, 1]), (3, "S3 S4 D2", [2, 0, 1]))

  count = with_people([10, 7, 4], 3, minimum)
  expect count.elected() == elected and count.seats() == seats
}

test "a list with no votes doesn't help to meet the minimum" {
  (votes, elected, shortfall) = each((0, "S1 S2 S3 S4 O1 O2", 1), (1, "S1 S2 S3 S4 O1 O2 D2", 0))
  count = with_people([3, 20, votes], 7, 3)
  expect count.elected() == elected and count.outcome().council.shortfall() == shortfall
}

// Compares the count with the model, and again after each way of deciding each tie.
fn check_decisions(count: Count, terms: Terms, votes: [Int], decisions: [List<Int>]) {
  (council, paper) = (count.outcome().council, terms.on_paper(votes, decisions))
  expect (council.open_tie() is none) == (paper.elected is not none)
  expect council.people.map(people => places_elected(people)) == paper.elected
  tie = council.open_tie() else return check_must_hold(count, votes)

  cut = paper.cuts[paper.cuts.size - 1]
  expect Int(tie.rule) == paper.cuts.size - 1
  choices: List<List<Int>> = [[], [0], [1], [2], [0, 1], [2, 0], [1, 2], [0, 1, 2]]
  for lists in choices {
    decision: Action = :decide_tie(lists.map(list => Number(list + 1)))
    is_valid = lists.size == cut.open and lists.all(list => cut.tied.any(tied => tied.0 == list))
    expect (count.refusal_of_new(decision) is none) == is_valid
    if not is_valid { continue }
    var decided = copy count
    decided.apply(decision)
    check_decisions(decided, terms, votes, decisions + [lists])
  }
}

fn places_elected(people: [List<Person>]) -> List<(Int, Int)> {
  var places = List<(Int, Int)>()
  for list, persons in people {
    for at, person in persons {
      if person.fate.is_elected { places.push((list, at + 1)) }
    }
  }

  places
}

fn check_must_hold(count: Count, votes: [Int]) {
  council = count.outcome().council
  people = (council.people else panic("no tie is open")).flat_map(persons => persons)
  elected = people.filter(person => person.fate.is_elected)
  expect elected.size + council.winning.sharing.vacant_seats == count.election.seats

  marked = elected.count(person => person.candidate.is_marked)
  running = [0, 1, 2].filter(list => votes[list] > 0).flat_map(list => count.slates[list])
  expect marked >= min(count.minimum, running.count(candidate => candidate.is_marked))
  expect council.shortfall() == max(count.minimum - marked, 0)
  if people.any(person => person.fate == :stepped_back) { expect marked <= count.minimum }
}

test "who is elected matches the model, however each tie is decided" (terms: Terms) {
  for small in model.small_votes(4) {
    votes = small.map(at => [0, 1, 2, 3, 6][at])
    check_decisions(terms.count(votes), terms, votes, [])
  }
}
