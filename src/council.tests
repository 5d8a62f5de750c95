import ./count { Count }
import ./samples { harbor_slates, nominate, with_people, with_votes }

fn Count.seats(self) -> List<Size> { List.filled_by(3, list => @outcome().seats(list)) }

fn Count.elected(self) -> Text? {
  people = try @outcome().council.people
  winners = people.flat_map(list => list.filter(person => person.fate.is_elected))
  winners.map(person => Text(person.candidate.name)).join(" ")
}

expect with_people([10, 7, 4]).elected() == "S1 S2 O1"
expect with_people([3, 20, 0], 7).elected() == "S1 S2 S3 S4 O1 O2"
expect with_people([0, 0, 0]).elected() == ""

test "a short list loses seats, but only once every list has a candidate" {
  var count = with_votes([3, 20, 2], 4)
  for at, names in harbor_slates {
    expect count.seats() == [0, 4, 0] and count.elected() is none
    count.apply(nominate(at + 1, names))
  }

  expect count.seats() == [1, 2, 1] and count.elected() == "S1 O1 O2 D1"
}
