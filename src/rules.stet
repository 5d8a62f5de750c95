// The three rules as claims use them. The code mustn't share these, or a slip would change both.
part of council

pub spec fn Council.follows_rules(
  self,
  votes: [Votes],
  slates: [Slate],
  seats: Int,
  minimum: Int,
) -> Bool {
  if not is_winning(@winning, votes, slates, seats) { return false }
  if not (@winning.is_closed() and every slate in slates { slate.size > 0 }) {
    return @stepping_back is none and @filling is none and @people is none
  }

  missing = missing_from(minimum, @teams)
  stepping_back = @stepping_back else return false
  if not (are_teams(@teams, @winning, slates)
      and is_stepping_back(stepping_back, votes, @teams, missing)) {
    return false
  }

  if not stepping_back.is_closed() { return @filling is none and @people is none }

  filling = @filling else return false
  if not is_filling(filling, votes, @teams, missing, stepping_back) { return false }
  if not filling.is_closed() { return @people is none }
  @people is some(people) and are_named(people, slates, @teams, stepping_back, filling)
}

// Rule 1: the seats go to the highest quotients, and a list has one for each candidate.
spec fn is_winning(round: Round, votes: [Votes], slates: [Slate], seats: Int) -> Bool {
  round.rule == :winning
    and slates.size == votes.size
    and round.shares_out(votes, seats)
    and every list in 0..votes.size {
      round.sharing.shares[list].divisors.are_after(0, quotients_of(slates, list, seats))
    }
}

spec fn quotients_of(slates: [Slate], list: Int, seats: Int) -> Int {
  if slates.get(list) is some(own) and every slate in slates { slate.size > 0 } {
    own.size
  } else {
    seats + 1
  }
}

pub spec fn marked_in(candidates: [Candidate]) -> Int {
  candidates.count(candidate => candidate.is_marked)
}

// Places on the ballot count from 1.
spec fn unmarked_places(candidates: [Candidate]) -> [Int] {
  last = candidates.last() else return []
  earlier = unmarked_places(candidates[..candidates.size - 1])
  if last.is_marked { earlier } else { earlier + [candidates.size] }
}

spec fn Team.is_for(self, slate: [Candidate], won: Int) -> Bool {
  0 <= won <= slate.size
    and @won() == won
    and @marked == marked_in(slate[..won])
    and @reserve == marked_in(slate[won..])
    and @unmarked.numbers.value == unmarked_places(slate[..won])
}

spec fn are_teams(teams: [Team], winning: Round, slates: [Slate]) -> Bool {
  teams.size == slates.size
    and every list in 0..slates.size { teams[list].is_for(slates[list], winning.seats_of(list)) }
}

spec fn missing_from(minimum: Int, teams: [Team]) -> Int {
  max(minimum - teams.sum(team => team.marked), 0)
}

// The unelected marked candidates of the lists that have votes.
spec fn available(votes: [Votes], teams: [Team]) -> Int {
  range_list(0, teams.size).sum(list => available_on(votes, teams, list))
}

spec fn available_on(votes: [Votes], teams: [Team], list: Int) -> Int {
  if teams.get(list) is some(team) and votes.get(list) is some(count) and count > 0 {
    team.reserve
  } else {
    0
  }
}

// Rule 2: one unmarked winner steps back for each marked person who is missing and available. Those
// who stay are the ones with the highest quotients.
spec fn is_stepping_back(round: Round, votes: [Votes], teams: [Team], missing: Int) -> Bool {
  round.rule == :stepping_back
    and teams.size == votes.size
    and round.shares_out(votes, staying_in(votes, teams, missing))
    and every list in 0..votes.size { round.sharing.shares[list].divisors == teams[list].unmarked }
}

spec fn staying_in(votes: [Votes], teams: [Team], missing: Int) -> Int {
  teams.sum(team => team.unmarked.size()) - min(missing, available(votes, teams))
}

// Rule 3: each freed seat goes to its own list, while that has an unelected marked candidate.
spec fn refilled_on(teams: [Team], stepping_back: Round, list: Int) -> Int {
  team = teams.get(list) else return 0
  min(team.unmarked.size() - stepping_back.seats_of(list), team.reserve)
}

spec fn refilled(teams: [Team], stepping_back: Round) -> Int {
  range_list(0, teams.size).sum(list => refilled_on(teams, stepping_back, list))
}

// The rest go to the highest unused quotients, and a list has one for each marked candidate left.
spec fn is_filling(
  round: Round,
  votes: [Votes],
  teams: [Team],
  missing: Int,
  stepping_back: Round,
) -> Bool {
  round.rule == :filling
    and teams.size == votes.size
    and round.shares_out(votes, missing - refilled(teams, stepping_back))
    and every list in 0..votes.size {
      left = teams[list].reserve - refilled_on(teams, stepping_back, list)
      round.sharing.shares[list].divisors.are_after(teams[list].won(), left)
    }
}

// Within a list, people are taken in ballot order.
spec fn fate_of(slate: [Candidate], at: Int, won: Int, staying: Int, coming_in: Int) -> Fate {
  candidate = slate.get(at) else return :lost
  if at < won {
    if candidate.is_marked or at - marked_in(slate[..at]) < staying { :won } else { :stepped_back }
  } else if won >= 0 and candidate.is_marked and marked_in(slate[won..at]) < coming_in {
    :came_in
  } else {
    :lost
  }
}

spec fn are_people(
  people: [Person],
  slate: [Candidate],
  won: Int,
  staying: Int,
  coming_in: Int,
) -> Bool {
  people.size == slate.size and every at in 0..slate.size {
    people[at].candidate == slate[at]
      and people[at].fate == fate_of(slate, at, won, staying, coming_in)
  }
}

spec fn are_named(
  people: [List<Person>],
  slates: [Slate],
  teams: [Team],
  stepping_back: Round,
  filling: Round,
) -> Bool {
  people.size == slates.size == teams.size and every list in 0..slates.size {
    coming_in = refilled_on(teams, stepping_back, list) + filling.seats_of(list)
    are_people(
      people[list],
      slates[list],
      teams[list].won(),
      stepping_back.seats_of(list),
      coming_in,
    )
  }
}
