// The steps that prove `elect` and council_theorems.stet.
part of council

// Enough winners are unmarked for rule 2, since nobody is in reserve while a seat is vacant.
proof fn enough_can_step_back(
  winning: Round,
  teams: [Team],
  votes: [Votes],
  slates: [Slate],
  seats: Int,
) {
  require is_winning(winning, votes, slates, seats) and winning.is_closed()
  require are_teams(teams, winning, slates) and every slate in slates { slate.size > 0 }

  claim teams.sum(team => team.marked)
      + teams.sum(team => team.unmarked.size())
      + winning.sharing.vacant_seats
    == seats
  claim winning.sharing.vacant_seats == 0 or available(votes, teams) == 0
  claim every list in 0..teams.size { votes[list] > 0 or teams[list].won() == 0 }
  claim every list in 0..teams.size { teams[list].won() + teams[list].reserve <= slates[list].size }

  seats_add_up(winning, seats)
}

proof fn refills_are_missing(stepping_back: Round, votes: [Votes], teams: [Team], missing: Int) {
  require is_stepping_back(stepping_back, votes, teams, missing) and stepping_back.is_closed()
  require missing >= 0
  require every list in 0..teams.size { votes[list] > 0 or teams[list].won() == 0 }

  claim every list in 0..teams.size {
    0 <= stepping_back.seats_of(list) <= teams[list].unmarked.size()
  }

  claim refilled(teams, stepping_back) <= missing

  all_others_stay(stepping_back, votes, teams, missing)
}

spec fn given_by(round: Round) -> Int {
  range_list(0, round.sharing.shares.size).sum(list => round.seats_of(list))
}

// No list keeps or gets more seats than it has people for.
spec fn are_within(teams: [Team], stepping_back: Round, filling: Round) -> Bool {
  stepping_back.sharing.shares.size == filling.sharing.shares.size == teams.size
    and every list in 0..teams.size {
      0 <= stepping_back.seats_of(list) <= teams[list].unmarked.size()
        and 0
          <= filling.seats_of(list)
          <= teams[list].reserve - refilled_on(teams, stepping_back, list)
    }
}

proof fn rounds_add_up(
  winning: Round,
  teams: [Team],
  stepping_back: Round,
  filling: Round,
  votes: [Votes],
  slates: [Slate],
  seats: Int,
  missing: Int,
) {
  require is_winning(winning, votes, slates, seats) and winning.is_closed()
  require are_teams(teams, winning, slates) and every slate in slates { slate.size > 0 }
  require is_stepping_back(stepping_back, votes, teams, missing)
    and stepping_back.is_closed()
    and missing >= 0
  require is_filling(filling, votes, teams, missing, stepping_back) and filling.is_closed()

  spec marked = teams.sum(team => team.marked)
  spec moved = min(missing, available(votes, teams))
  claim are_within(teams, stepping_back, filling)
  claim marked + teams.sum(team => team.unmarked.size()) + winning.sharing.vacant_seats == seats
  claim given_by(stepping_back) + moved == teams.sum(team => team.unmarked.size())
  claim refilled(teams, stepping_back) + given_by(filling) == moved
  claim filling.sharing.vacant_seats == missing - moved
  claim marked + available(votes, teams) == marked_with_votes(votes, slates)
  claim every list in 0..teams.size {
    votes[list] > 0 or teams[list].won() == filling.seats_of(list) == 0
  }

  enough_can_step_back(winning, teams, votes, slates, seats)
  all_others_stay(stepping_back, votes, teams, missing)
  freed_seats_are_filled(teams, stepping_back, filling, votes, missing)
  marked_add_up(winning, teams, votes, slates)
}

proof fn marked_add_up(winning: Round, teams: [Team], votes: [Votes], slates: [Slate]) {
  require are_teams(teams, winning, slates) and votes.size == slates.size
  require every list in 0..teams.size { votes[list] > 0 or teams[list].won() == 0 }

  claim teams.sum(team => team.marked) + available(votes, teams) == marked_with_votes(votes, slates)

  prove every list in 0..teams.size {
    teams[list].marked + teams[list].reserve == marked_in(slates[list])
  }
}

proof fn all_others_stay(stepping_back: Round, votes: [Votes], teams: [Team], missing: Int) {
  require is_stepping_back(stepping_back, votes, teams, missing)
    and stepping_back.is_closed()
    and missing >= 0
  require every list in 0..teams.size { votes[list] > 0 or teams[list].won() == 0 }

  claim given_by(stepping_back) == staying_in(votes, teams, missing)

  seats_add_up(stepping_back, staying_in(votes, teams, missing))
  if stepping_back.sharing.vacant_seats > 0 {
    prove every list in 0..teams.size {
      stepping_back.seats_of(list) == teams[list].unmarked.size()
    }
  }
}

proof fn freed_seats_are_filled(
  teams: [Team],
  stepping_back: Round,
  filling: Round,
  votes: [Votes],
  missing: Int,
) {
  require is_filling(filling, votes, teams, missing, stepping_back) and filling.is_closed()
  require stepping_back.sharing.shares.size == teams.size
  require every list in 0..teams.size {
    0 <= stepping_back.seats_of(list) <= teams[list].unmarked.size()
  }

  require every list in 0..teams.size { votes[list] > 0 or teams[list].won() == 0 }

  claim are_within(teams, stepping_back, filling)
  claim refilled(teams, stepping_back) + given_by(filling) == min(missing, available(votes, teams))
  claim refilled(teams, stepping_back) + given_by(filling) + filling.sharing.vacant_seats == missing
  claim every list in 0..teams.size { votes[list] > 0 or filling.seats_of(list) == 0 }

  seats_add_up(filling, missing - refilled(teams, stepping_back))
  prove every list in 0..teams.size {
    filling.room_of(list) + refilled_on(teams, stepping_back, list)
      == available_on(votes, teams, list)
  }

  // The minimum is missed only if everyone who was left has come in.
  room = range_list(0, teams.size).sum(list => filling.room_of(list))
  prove filling.sharing.vacant_seats == 0 or given_by(filling) == room
}

// How many people of each kind one list has.
spec fn has_numbers(people: [Person], team: Team, staying: Int, coming_in: Int) -> Bool {
  people.count(person => person.fate.is_elected) == team.marked + staying + coming_in
    and people.count(person => person.fate.is_elected and person.candidate.is_marked)
      == team.marked + coming_in
    and people.count(person => person.fate == :won and person.candidate.is_marked) == team.marked
    and people.count(person => person.fate == :stepped_back) == team.unmarked.size() - staying
}

proof fn people_add_up(
  people: [List<Person>],
  slates: [Slate],
  winning: Round,
  teams: [Team],
  stepping_back: Round,
  filling: Round,
) {
  require are_teams(teams, winning, slates) and are_within(teams, stepping_back, filling)
  require are_named(people, slates, teams, stepping_back, filling)

  spec marked = teams.sum(team => team.marked)
  spec coming_in = refilled(teams, stepping_back) + given_by(filling)
  claim head_count(people, person => person.fate.is_elected)
    == marked + given_by(stepping_back) + coming_in
  claim head_count(people, person => person.fate.is_elected and person.candidate.is_marked)
    == marked + coming_in
  claim head_count(people, person => person.fate == :won and person.candidate.is_marked) == marked
  claim head_count(people, person => person.fate == :stepped_back) + given_by(stepping_back)
    == teams.sum(team => team.unmarked.size())
  claim every list in 0..teams.size {
    if teams[list].won() == filling.seats_of(list) == 0 {
      people[list].count(person => person.fate.is_elected) == 0
    }
  }

  prove every list in 0..teams.size {
    has_numbers(
      people[list],
      teams[list],
      stepping_back.seats_of(list),
      refilled_on(teams, stepping_back, list) + filling.seats_of(list),
    )
  } by {
    fates_add_up(
      people[list],
      slates[list],
      teams[list].won(),
      stepping_back.seats_of(list),
      refilled_on(teams, stepping_back, list) + filling.seats_of(list),
      slates[list].size,
    )
  }
}

// This goes through the first `end` people.
proof fn fates_add_up(
  people: [Person],
  slate: [Candidate],
  won: Int,
  staying: Int,
  coming_in: Int,
  end: Int,
) {
  require are_people(people, slate, won, staying, coming_in)
  require 0 <= end <= slate.size and 0 <= won <= slate.size and staying >= 0 and coming_in >= 0

  spec winners = min(won, end)
  spec marked = marked_in(slate[..winners])
  spec stayed = min(staying, winners - marked)
  spec came_in = min(coming_in, marked_in(slate[winners..end]))
  claim people[..end].count(person => person.fate.is_elected) == marked + stayed + came_in
  claim people[..end].count(person => person.fate.is_elected and person.candidate.is_marked)
    == marked + came_in
  claim people[..end].count(person => person.fate == :won and person.candidate.is_marked) == marked
  claim people[..end].count(person => person.fate == :stepped_back) == winners - marked - stayed

  if end > 0 {
    fates_add_up(people, slate, won, staying, coming_in, end - 1)
  }
}

spec fn is_safe(round: Round, unsettled: Votes) -> Bool {
  could_move(round.sharing, unsettled) returns _ and not could_move(round.sharing, unsettled)
}

spec fn give_the_same(before: Round, after: Round) -> Bool {
  before.sharing.tied_seats == after.sharing.tied_seats == 0
    and every list: Int { after.seats_of(list) == before.seats_of(list) }
}

proof fn round_stays(
  before: Round,
  after: Round,
  now: [Votes],
  later: [Votes],
  seats: Int,
  unsettled: Votes,
) {
  require before.shares_out(now, seats) and after.shares_out(later, seats)
  require votes_rise_by_at_most(now, later, unsettled) and is_safe(before, unsettled)
  require every list in 0..now.size {
    before.sharing.shares[list].divisors == after.sharing.shares[list].divisors
  }

  claim give_the_same(before, after)

  safe_seats_stay(before.sharing, after.sharing, seats, unsettled)
}

proof fn winning_stays(
  before: Round,
  after: Round,
  now: [Votes],
  later: [Votes],
  slates: [Slate],
  seats: Int,
  unsettled: Votes,
) {
  require is_winning(before, now, slates, seats) and is_winning(after, later, slates, seats)
  require votes_rise_by_at_most(now, later, unsettled) and is_safe(before, unsettled)

  claim give_the_same(before, after)

  round_stays(before, after, now, later, seats, unsettled)
}

proof fn teams_stay(
  teams: [Team],
  new_teams: [Team],
  before: Round,
  after: Round,
  slates: [Slate],
) {
  require are_teams(teams, before, slates) and are_teams(new_teams, after, slates)
  require give_the_same(before, after)

  claim new_teams == teams
}

// Only a list that has no votes yet could make more marked candidates available.
proof fn as_many_step_back(
  teams: [Team],
  stepping_back: Round,
  filling: Round,
  now: [Votes],
  later: [Votes],
  missing: Int,
  unsettled: Votes,
) {
  require is_filling(filling, now, teams, missing, stepping_back)
    and are_within(teams, stepping_back, filling)
  require filling.sharing.vacant_seats == missing - min(missing, available(now, teams))
  require every list in 0..teams.size { now[list] > 0 or teams[list].won() == 0 }
  require votes_rise_by_at_most(now, later, unsettled) and is_safe(filling, unsettled)

  claim staying_in(later, teams, missing) == staying_in(now, teams, missing)

  if filling.sharing.vacant_seats > 0 {
    prove every list in 0..teams.size {
      available_on(later, teams, list) == available_on(now, teams, list)
    }
  }
}

proof fn filling_stays(
  teams: [Team],
  stepping_back: Round,
  new_stepping_back: Round,
  filling: Round,
  new_filling: Round,
  now: [Votes],
  later: [Votes],
  missing: Int,
  unsettled: Votes,
) {
  require is_filling(filling, now, teams, missing, stepping_back)
  require is_filling(new_filling, later, teams, missing, new_stepping_back)
  require give_the_same(stepping_back, new_stepping_back)
  require votes_rise_by_at_most(now, later, unsettled) and is_safe(filling, unsettled)

  claim give_the_same(filling, new_filling)

  round_stays(filling, new_filling, now, later, missing - refilled(teams, stepping_back), unsettled)
}

proof fn names_stay(
  people: [List<Person>],
  new_people: [List<Person>],
  slates: [Slate],
  teams: [Team],
  stepping_back: Round,
  new_stepping_back: Round,
  filling: Round,
  new_filling: Round,
) {
  require are_named(people, slates, teams, stepping_back, filling)
  require are_named(new_people, slates, teams, new_stepping_back, new_filling)
  require give_the_same(stepping_back, new_stepping_back) and give_the_same(filling, new_filling)

  claim new_people == people
}

proof fn earlier_rounds_stay(
  votes: [Votes],
  slates: [Slate],
  seats: Seats,
  minimum: Minimum,
  one: Decisions,
  other: Decisions,
) {
  require slates.size == votes.size and minimum <= seats

  spec a = elect(votes, slates, seats, minimum, one)
  spec b = elect(votes, slates, seats, minimum, other)
  claim a.winning.sharing == b.winning.sharing
  claim if one.winning == other.winning and a.stepping_back is some(round) {
    b.stepping_back is some(same) and same.sharing == round.sharing
  }

  claim if one.winning == other.winning
      and one.stepping_back == other.stepping_back
      and a.filling is some(round) {
    b.filling is some(same) and same.sharing == round.sharing
  }
}
