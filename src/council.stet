// Who is elected.
import ./candidates { Candidate, Slate }
import ./round { Round }
import ./ballot { Number }
import ./seats { Divisors, Seats, Votes, share_seats }

pub table Fate | is_elected: Bool {
  won          | true
  lost         | false
}

pub data Person { candidate: Candidate, fate: Fate }

pub data Council {
  first: Round,
  // Every candidate, by list and in ballot order, once all lists have some and no tie is open.
  people: List<List<Person>>? = none,
}

pub fn Council.has_open_tie(self) -> Bool { @first.has_open_tie() }

// The seats of the list at this position. Until people are named, they're those of rule 1.
pub fn Council.seats(self, list: Size) -> Size {
  claim result == @seats_of(list)

  people = @people else return @first.seats(list)
  people[list].count(person => person.fate.is_elected)
}

// The same, for claims to add up.
pub spec fn Council.seats_of(self, list: Int) -> Int {
  people = @people else return @first.seats_of(list)
  if 0 <= list < people.size { people[list].count(person => person.fate.is_elected) } else { 0 }
}

// Candidates and the minimum take effect once every list has a candidate.
pub fn are_in_effect(slates: [Slate]) -> Bool { slates.all(slate => not slate.is_empty()) }

pub fn elect(votes: [Votes], slates: [Slate], seats: Seats, chosen: [Number]) -> Council {
  proved require slates.size == votes.size

  claim never panics
  claim terminates

  first = Round { sharing: share_seats(votes, first_divisors(slates, seats), seats), chosen }
  if first.has_open_tie() or not are_in_effect(slates) { return Council { first } }

  people = List.filled_by(slates.size, list => people_of(slates[list], first.seats(list)))
  Council { first, people }
}

// With no candidates, even a list that wins every seat has a quotient left.
fn first_divisors(slates: [Slate], seats: Seats) -> List<Divisors> {
  if are_in_effect(slates) { return slates.map(slate => Divisors.after(0, slate.size)) }
  List.filled(slates.size, Divisors.after(0, seats + 1))
}

fn people_of(slate: [Candidate], won: Size) -> List<Person> {
  List.filled_by(slate.size, at => {
    Person { candidate: slate[at], fate: if at < won { :won } else { :lost } }
  })
}
