// Who is elected. Rule 1 gives the seats to the highest quotients. If the minority gender then has
// less than its minimum, rule 2 has unmarked winners step back, and rule 3 fills their seats.
part rules, council_theorems, proofs/council

import ./ballot { Number }
import ./candidates { Candidate, Slate }
import ./outlook { could_move, safe_seats_stay }
import ./round { Round, Rule, seats_add_up }
import ./seats {
  Divisor, Divisors, Minimum, Seats, Sharing, Votes, holds_off, is_as_close, max_seats, share_seats,
}

// The lists that the committee has chosen in each rule's tie.
pub data Decisions {
  winning: List<Number> = [],
  stepping_back: List<Number> = [],
  filling: List<Number> = [],
}

// A new decision withdraws the later ones.
pub fn Decisions.revised(take self, rule: Rule, chosen: [Number]) -> Decisions {
  match rule {
    :winning => Decisions { winning: chosen }
    :stepping_back => Decisions { winning: @winning, stepping_back: chosen }
    :filling => Decisions { ..self, filling: chosen }
  }
}

pub table Fate | is_elected: Bool {
  won          | true
  stepped_back | false
  came_in      | true
  lost         | false
}

pub data Person { candidate: Candidate, fate: Fate }

// The later rounds are held only if every list has candidates, and no earlier tie is open.
pub data Council {
  winning: Round,
  teams: List<Team> = [],
  stepping_back: Round? = none,
  filling: Round? = none,
  // Every candidate, by list and in ballot order, once all three rounds are decided.
  people: List<List<Person>>? = none,
}

// The rounds that have a tie, decided or not.
pub fn Council.ties(self) -> List<Round> {
  var ties = List<Round>()
  if @winning.sharing.tied_seats > 0 { ties.push(@winning) }
  if @stepping_back is some(round) and round.sharing.tied_seats > 0 { ties.push(round) }
  if @filling is some(round) and round.sharing.tied_seats > 0 { ties.push(round) }
  ties
}

pub spec fn Council.is_closed(self) -> Bool {
  @winning.is_closed()
    and (if @stepping_back is some(round) { round.is_closed() })
    and (if @filling is some(round) { round.is_closed() })
}

// Each of these decisions settles the tie in its round.
pub spec fn Council.rests_on(self, decisions: Decisions) -> Bool {
  is_about(decisions.winning, @winning)
    and is_about(decisions.stepping_back, @stepping_back)
    and is_about(decisions.filling, @filling)
}

spec fn is_about(chosen: [Number], round: Round?) -> Bool {
  chosen.size == 0 or (round is some(held) and held.is_decided_by(chosen))
}

pub fn Council.open_tie(self) -> Round? {
  latest = @filling else @stepping_back else @winning
  if latest.has_open_tie() { latest } else { none }
}

// The tie that the committee decides next. Once all are decided, it starts over.
pub fn Council.next_tie(self) -> Round? {
  claim never panics
  claim if result is some(tie) { tie == @winning or @stepping_back == tie or @filling == tie }

  if @open_tie() is some(open) { return open }
  try @ties().first()
}

// By how many marked people the minimum is still missed.
pub fn Council.shortfall(self) -> Size? { @filling?.sharing.vacant_seats }

// The seats of the list at this position. Until people are named, they're those of rule 1.
pub fn Council.seats(self, list: Size) -> Size {
  claim result == @seats_of(list)

  people = @people else return @winning.seats(list)
  people[list].count(person => person.fate.is_elected)
}

// The same, for claims to add up.
pub spec fn Council.seats_of(self, list: Int) -> Int {
  people = @people else return @winning.seats_of(list)
  if 0 <= list < people.size { people[list].count(person => person.fate.is_elected) } else { 0 }
}

// Candidates and the minimum take effect once every list has a candidate.
pub fn are_in_effect(slates: [Slate]) -> Bool { slates.all(slate => not slate.is_empty()) }

pub fn elect(
  votes: [Votes],
  slates: [Slate],
  seats: Seats,
  minimum: Minimum,
  decisions: Decisions,
) -> Council {
  proved require slates.size == votes.size and minimum <= seats

  claim never panics
  claim terminates
  claim result.follows_rules(votes, slates, seats, minimum)
  claim result.winning.chosen == decisions.winning
  claim if result.stepping_back is some(round) { round.chosen == decisions.stepping_back }
  claim if result.filling is some(round) { round.chosen == decisions.filling }

  sharing = share_seats(votes, winning_divisors(slates, seats), seats)
  winning = Round { rule: :winning, sharing, chosen: decisions.winning }
  if winning.has_open_tie() or not are_in_effect(slates) { return Council { winning } }

  teams = teams_after(winning, slates)
  proof enough_can_step_back(winning, teams, votes, slates, seats)
  missing = max(minimum - teams.sum(team => team.marked), 0)
  stepping_back = Round {
    rule: :stepping_back,
    sharing: step_back(votes, teams, missing),
    chosen: decisions.stepping_back,
  }

  if stepping_back.has_open_tie() { return Council { winning, teams, stepping_back } }

  proof refills_are_missing(stepping_back, votes, teams, missing)
  filling = Round {
    rule: :filling,
    sharing: fill(votes, teams, missing, stepping_back),
    chosen: decisions.filling,
  }

  if filling.has_open_tie() { return Council { winning, teams, stepping_back, filling } }

  proof seats_add_up(filling, missing - refilled(teams, stepping_back))
  people = name_people(slates, teams, stepping_back, filling)
  Council { winning, teams, stepping_back, filling, people }
}

// Returns whether the ballots could change who is chosen under any rule, or make or break a tie
// there. A later round is right to be judged as it stands, since it matters only if the earlier
// ones can't change.
pub fn could_change(council: Council, unsettled: Votes) -> Bool {
  could_move(council.winning.sharing, unsettled)
    or (council.stepping_back is some(stepping_back)
      and could_move(stepping_back.sharing, unsettled))
    or (council.filling is some(filling) and could_move(filling.sharing, unsettled))
}

// With no candidates, even a list that wins every seat has a quotient left.
fn winning_divisors(slates: [Slate], seats: Seats) -> List<Divisors> {
  claim never panics
  claim result.size == slates.size
  claim every list in 0..slates.size {
    result[list].are_after(0, quotients_of(slates, list, seats))
  }

  if are_in_effect(slates) { return slates.map(slate => Divisors.after(0, slate.size)) }
  List.filled(slates.size, Divisors.after(0, seats + 1))
}

// One list after rule 1: how many of its winners are marked, the divisors of those who aren't, and
// how many marked candidates it has in reserve.
pub data Team { marked: Size, unmarked: Divisors, reserve: Size }

fn Team.new(slate: [Candidate], won: Size) -> Team {
  proved require won <= slate.size

  claim never panics
  claim result.is_for(slate, won)

  var unmarked = List<Divisor>()
  for at in 0..won {
    invariant unmarked == unmarked_places(slate[..at])
    invariant unmarked.size + marked_in(slate[..at]) == at

    if not slate[at].is_marked { unmarked.push(at + 1) }
  }

  Team {
    marked: won - unmarked.size,
    unmarked: Divisors.new(unmarked),
    reserve: slate[won..].count(candidate => candidate.is_marked),
  }
}

fn teams_after(winning: Round, slates: [Slate]) -> List<Team> {
  proved require winning.sharing.shares.size == slates.size
  proved require every list in 0..slates.size { winning.seats_of(list) <= slates[list].size }

  claim never panics
  claim are_teams(result, winning, slates)

  List.filled_by(slates.size, list => Team.new(slates[list], winning.seats(list)))
}

fn Team.won(self) -> Int { @marked + @unmarked.size() }

// The freed seats that go to the list's own reserve, if this many of its unmarked winners stay.
fn Team.refills(self, staying: Size) -> Size { min(@unmarked.size() - staying, @reserve) }

// The lowest quotients step back, so the seats that unmarked winners keep go to their highest.
fn step_back(votes: [Votes], teams: [Team], missing: Minimum) -> Sharing {
  proved require votes.size == teams.size
  proved require min(missing, available(votes, teams))
    <= teams.sum(team => team.unmarked.size())
    <= max_seats

  claim never panics
  claim is_stepping_back(Round { rule: :stepping_back, sharing: result }, votes, teams, missing)

  var leaving: Size = 0
  for list, team in teams {
    invariant leaving == min(missing, range_list(0, list).sum(at => available_on(votes, teams, at)))

    if votes[list] > 0 { leaving = min(leaving + team.reserve, missing) }
  }

  staying = teams.sum(team => team.unmarked.size()) - leaving
  share_seats(votes, teams.map(team => team.unmarked), staying)
}

// Shares the seats that the minimum still needs once each list has refilled its own. If there are
// too few marked candidates they all come in, and the rest, which nobody has freed, are the round's
// vacant seats.
fn fill(votes: [Votes], teams: [Team], missing: Minimum, stepping_back: Round) -> Sharing {
  proved require votes.size == teams.size == stepping_back.sharing.shares.size
  proved require every list, team in teams {
    stepping_back.seats_of(list) <= team.unmarked.size() and team.won() + team.reserve <= 1 << 48
  }

  proved require refilled(teams, stepping_back) <= missing

  claim never panics
  claim is_filling(Round { rule: :filling, sharing: result }, votes, teams, missing, stepping_back)

  refills = List.filled_by(teams.size, list => teams[list].refills(stepping_back.seats(list)))
  unused = List.filled_by(teams.size, list => {
    Divisors.after(teams[list].won(), teams[list].reserve - refills[list])
  })

  share_seats(votes, unused, missing - refills.sum())
}

fn name_people(
  slates: [Slate],
  teams: [Team],
  stepping_back: Round,
  filling: Round,
) -> List<List<Person>> {
  proved require slates.size
    == teams.size
    == stepping_back.sharing.shares.size
    == filling.sharing.shares.size
  proved require every list, team in teams {
    team.won() + team.reserve <= slates[list].size
      and stepping_back.seats_of(list) <= team.unmarked.size()
      and filling.seats_of(list) <= team.reserve
  }

  claim never panics
  claim are_named(result, slates, teams, stepping_back, filling)

  List.filled_by(slates.size, list => {
    (team, staying) = (teams[list], stepping_back.seats(list))
    coming_in = team.refills(staying) + filling.seats(list)
    people_of(slates[list], team.won(), staying, coming_in)
  })
}

// The first `won` candidates won under rule 1. Of those who are unmarked, the first `staying` keep
// their seats, and of the marked candidates after them, the first `coming_in` are elected.
fn people_of(slate: [Candidate], won: Size, staying: Size, coming_in: Size) -> List<Person> {
  claim never panics
  claim are_people(result, slate, won, staying, coming_in)

  var people = List<Person>(), stayed: Size = 0, came_in: Size = 0
  for at, candidate in slate {
    invariant people.size == at

    invariant if at <= won { stayed == min(staying, at - marked_in(slate[..at])) }
    invariant came_in == if at <= won { 0 } else { min(coming_in, marked_in(slate[won..at])) }

    var fate: Fate = if at < won { :won } else { :lost }
    if at < won and not candidate.is_marked {
      if stayed < staying { stayed += 1 } else { fate = :stepped_back }
    } else if at >= won and candidate.is_marked and came_in < coming_in {
      came_in += 1
      fate = :came_in
    }

    people.push(Person { candidate, fate })
  }

  people
}
