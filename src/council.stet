// Who is elected. Rule 1 gives the seats to the highest quotients. If the minority gender then has
// less than its minimum, rule 2 has unmarked winners step back, and rule 3 fills their seats.
import ./ballot { Number }
import ./candidates { Candidate, Slate }
import ./round { Round, Rule }
import ./seats { Divisor, Divisors, Minimum, Seats, Votes, share_seats }

// The lists that the committee has chosen in each rule's tie.
pub data Decisions {
  seats: List<Number> = [],
  stepping_back: List<Number> = [],
  filling: List<Number> = [],
}

// A new decision withdraws the later ones.
pub fn Decisions.revised(take self, rule: Rule, chosen: [Number]) -> Decisions {
  match rule {
    :seats => Decisions { seats: chosen }
    :stepping_back => Decisions { seats: @seats, stepping_back: chosen }
    :filling => Decisions { ..self, filling: chosen }
  }
}

pub table Fate | is_elected: Bool {
  won          | true
  stepped_back | false
  came_in      | true
  lost         | false
}

pub data Person { candidate: Candidate, fate: Fate }

// The later rounds are held only if every list has candidates, and no earlier tie is open.
pub data Council {
  first: Round,
  stepping_back: Round? = none,
  filling: Round? = none,
  // Every candidate, by list and in ballot order, once all three rounds are decided.
  people: List<List<Person>>? = none,
}

// The rounds that have a tie, decided or not.
pub fn Council.ties(self) -> List<Round> {
  var ties = List<Round>()
  if @first.sharing.tied_seats > 0 { ties.push(@first) }
  if @stepping_back is some(round) and round.sharing.tied_seats > 0 { ties.push(round) }
  if @filling is some(round) and round.sharing.tied_seats > 0 { ties.push(round) }
  ties
}

pub fn Council.open_tie(self) -> Round? {
  latest = @filling else @stepping_back else @first
  if latest.has_open_tie() { latest } else { none }
}

// The tie that the committee decides next. Once all are decided, it starts over.
pub fn Council.next_tie(self) -> Round? {
  if @open_tie() is some(open) { return open }
  try @ties().first()
}

// By how many marked people the minimum is still missed.
pub fn Council.shortfall(self) -> Size? { @filling?.sharing.vacant_seats }

// The seats of the list at this position. Until people are named, they're those of rule 1.
pub fn Council.seats(self, list: Size) -> Size {
  claim result == @seats_of(list)

  people = @people else return @first.seats(list)
  people[list].count(person => person.fate.is_elected)
}

// The same, for claims to add up.
pub spec fn Council.seats_of(self, list: Int) -> Int {
  people = @people else return @first.seats_of(list)
  if 0 <= list < people.size { people[list].count(person => person.fate.is_elected) } else { 0 }
}

// Candidates and the minimum take effect once every list has a candidate.
pub fn are_in_effect(slates: [Slate]) -> Bool { slates.all(slate => not slate.is_empty()) }

pub fn elect(
  votes: [Votes],
  slates: [Slate],
  seats: Seats,
  minimum: Minimum,
  decisions: Decisions,
) -> Council {
  proved require slates.size == votes.size and minimum <= seats

  claim never panics
  claim terminates

  sharing = share_seats(votes, first_divisors(slates, seats), seats)
  first = Round { rule: :seats, sharing, chosen: decisions.seats }
  if first.has_open_tie() or not are_in_effect(slates) { return Council { first } }

  teams = teams_after(first, slates)
  missing = max(minimum - teams.sum(team => team.marked), 0)
  stepping_back = step_back(votes, teams, missing, decisions.stepping_back)
  if stepping_back.has_open_tie() { return Council { first, stepping_back } }

  filling = fill(votes, teams, missing, stepping_back, decisions.filling)
  if filling.has_open_tie() { return Council { first, stepping_back, filling } }

  people = List.filled_by(slates.size, list => {
    staying = stepping_back.seats(list)
    coming_in = teams[list].refills(staying) + filling.seats(list)
    people_of(slates[list], first.seats(list), staying, coming_in)
  })

  Council { first, stepping_back, filling, people }
}

// With no candidates, even a list that wins every seat has a quotient left.
fn first_divisors(slates: [Slate], seats: Seats) -> List<Divisors> {
  if are_in_effect(slates) { return slates.map(slate => Divisors.after(0, slate.size)) }
  List.filled(slates.size, Divisors.after(0, seats + 1))
}

// One list after rule 1: how many of its winners are marked, the divisors of those who aren't, and
// how many marked candidates it has in reserve.
data Team { marked: Size, unmarked: Divisors, reserve: Size }

fn Team.new(slate: [Candidate], won: Size) -> Team {
  var unmarked = List<Divisor>()
  for at in 0..won {
    if not slate[at].is_marked { unmarked.push(at + 1) }
  }

  Team {
    marked: won - unmarked.size,
    unmarked: Divisors.new(unmarked),
    reserve: slate[won..].count(candidate => candidate.is_marked),
  }
}

fn teams_after(first: Round, slates: [Slate]) -> List<Team> {
  List.filled_by(slates.size, list => Team.new(slates[list], first.seats(list)))
}

// The freed seats that go to the list's own reserve, if this many of its unmarked winners stay.
fn Team.refills(self, staying: Size) -> Size { min(@unmarked.size() - staying, @reserve) }

// The lowest quotients step back, so the seats that unmarked winners keep go to their highest.
fn step_back(votes: [Votes], teams: [Team], missing: Minimum, chosen: [Number]) -> Round {
  var leaving: Size = 0
  for list, team in teams {
    if votes[list] > 0 { leaving = min(leaving + team.reserve, missing) }
  }

  staying = teams.sum(team => team.unmarked.size()) - leaving
  sharing = share_seats(votes, teams.map(team => team.unmarked), staying)
  Round { rule: :stepping_back, sharing, chosen }
}

// Shares the seats that the minimum still needs once each list has refilled its own. If there are
// too few marked candidates they all come in, and the rest, which nobody has freed, are the round's
// vacant seats.
fn fill(
  votes: [Votes],
  teams: [Team],
  missing: Minimum,
  stepping_back: Round,
  chosen: [Number],
) -> Round {
  refills = List.filled_by(teams.size, list => teams[list].refills(stepping_back.seats(list)))
  unused = List.filled_by(teams.size, list => {
    team = teams[list]
    Divisors.after(team.marked + team.unmarked.size(), team.reserve - refills[list])
  })

  Round { rule: :filling, sharing: share_seats(votes, unused, missing - refills.sum()), chosen }
}

// The first `won` candidates won under rule 1. Of those who are unmarked, the first `staying` keep
// their seats, and of the marked candidates after them, the first `coming_in` are elected.
fn people_of(slate: [Candidate], won: Size, staying: Size, coming_in: Size) -> List<Person> {
  var people = List<Person>(), stayed: Size = 0, came_in: Size = 0
  for at, candidate in slate {
    var fate: Fate = if at < won { :won } else { :lost }
    if at < won and not candidate.is_marked {
      if stayed < staying { stayed += 1 } else { fate = :stepped_back }
    } else if at >= won and candidate.is_marked and came_in < coming_in {
      came_in += 1
      fate = :came_in
    }

    people.push(Person { candidate, fate })
  }

  people
}
