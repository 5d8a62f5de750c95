// What follows from the three rules in rules.stet. The steps are in proofs/council.stet.
part of council

// Elected people and vacant seats make up the council, and each candidate is named just once.
pub proof fn people_fill_the_council(
  council: Council,
  votes: [Votes],
  slates: [Slate],
  seats: Int,
  minimum: Int,
) {
  require council.follows_rules(votes, slates, seats, minimum)

  claim if council.people is some(people) {
    head_count(people, person => person.fate.is_elected) + council.winning.sharing.vacant_seats
      == seats
  }

  claim if council.people is some(people) {
    people.size == slates.size and every list in 0..slates.size {
      people[list].map(person => person.candidate) == slates[list]
        and (votes[list] > 0 or council.seats_of(list) == 0)
    }
  }

  if council.people is some(people)
      and council.stepping_back is some(stepping_back)
      and council.filling is some(filling) {
    rounds_add_up(
      council.winning,
      council.teams,
      stepping_back,
      filling,
      votes,
      slates,
      seats,
      missing_from(minimum, council.teams),
    )
    people_add_up(people, slates, council.winning, council.teams, stepping_back, filling)
  }
}

// The minimum is met as far as the lists with votes have marked candidates. Each person who steps
// back makes way for one who is needed for that.
pub proof fn the_minimum_is_met(
  council: Council,
  votes: [Votes],
  slates: [Slate],
  seats: Int,
  minimum: Int,
) {
  require council.follows_rules(votes, slates, seats, minimum)

  claim if council.people is some(people) {
    marked = head_count(people, person => person.fate.is_elected and person.candidate.is_marked)
    marked >= min(minimum, marked_with_votes(votes, slates))
      and council.shortfall() == max(minimum - marked, 0)
  }

  claim if council.people is some(people) {
    won = head_count(people, person => person.fate == :won and person.candidate.is_marked)
    head_count(people, person => person.fate == :stepped_back)
      == max(min(minimum, marked_with_votes(votes, slates)) - won, 0)
  }

  if council.people is some(people)
      and council.stepping_back is some(stepping_back)
      and council.filling is some(filling) {
    rounds_add_up(
      council.winning,
      council.teams,
      stepping_back,
      filling,
      votes,
      slates,
      seats,
      missing_from(minimum, council.teams),
    )
    people_add_up(people, slates, council.winning, council.teams, stepping_back, filling)
  }
}

pub spec fn head_count(people: [List<Person>], counts: fn(Person) -> Bool) -> Int {
  people.sum(persons => persons.count(counts))
}

spec fn marked_with_votes(votes: [Votes], slates: [Slate]) -> Int {
  range_list(0, slates.size).sum(list => {
    if slates.get(list) is some(slate) and votes.get(list) is some(count) and count > 0 {
      marked_in(slate)
    } else {
      0
    }
  })
}

// If `could_change` is false, the same people are elected and no tie arises, even if every list
// gains as many votes as there are unsettled ballots.
pub proof fn safe_people_stay(
  before: Council,
  after: Council,
  now: [Votes],
  later: [Votes],
  slates: [Slate],
  seats: Int,
  minimum: Int,
  unsettled: Votes,
) {
  require before.follows_rules(now, slates, seats, minimum)
  require after.follows_rules(later, slates, seats, minimum)
  require votes_rise_by_at_most(now, later, unsettled)
  require could_change(before, unsettled) returns _ and not could_change(before, unsettled)

  claim after.has_no_tie()
  claim after.people == before.people
  claim every list in 0..slates.size { after.seats_of(list) == before.seats_of(list) }

  winning_stays(before.winning, after.winning, now, later, slates, seats, unsettled)
  if before.stepping_back is some(stepping_back)
      and after.stepping_back is some(new_stepping_back) {
    (teams, missing) = (before.teams, missing_from(minimum, before.teams))
    teams_stay(teams, after.teams, before.winning, after.winning, slates)
    if before.filling is some(filling) {
      rounds_add_up(before.winning, teams, stepping_back, filling, now, slates, seats, missing)
      as_many_step_back(teams, stepping_back, filling, now, later, missing, unsettled)
      round_stays(
        stepping_back,
        new_stepping_back,
        now,
        later,
        staying_in(now, teams, missing),
        unsettled,
      )
      if after.filling is some(new_filling) {
        filling_stays(
          teams, stepping_back, new_stepping_back, filling, new_filling, now, later, missing,
          unsettled,
        )
        if before.people is some(people) and after.people is some(new_people) {
          names_stay(
            people, new_people, slates, teams, stepping_back, new_stepping_back, filling,
            new_filling,
          )
        }
      }
    }
  }
}

spec fn votes_rise_by_at_most(now: [Votes], later: [Votes], unsettled: Int) -> Bool {
  unsettled > 0
    and later.size == now.size
    and every list in 0..now.size { now[list] <= later[list] <= now[list] + unsettled }
}

pub spec fn Council.has_no_tie(self) -> Bool {
  @winning.sharing.tied_seats == 0
    and (if @stepping_back is some(round) { round.sharing.tied_seats == 0 })
    and (if @filling is some(round) { round.sharing.tied_seats == 0 })
}

// The minimum moves seats between lists, but leaves their total alone.
pub proof fn shown_seats_add_up(
  council: Council,
  votes: [Votes],
  slates: [Slate],
  seats: Int,
  minimum: Int,
) {
  require council.follows_rules(votes, slates, seats, minimum)

  claim range_list(0, votes.size).sum(list => council.seats_of(list))
    == range_list(0, votes.size).sum(list => council.winning.seats_of(list))
  claim if votes.sum() == 0 { council.winning.sharing.vacant_seats == seats }

  seats_add_up(council.winning, seats)
  people_fill_the_council(council, votes, slates, seats, minimum)
}

// Under rule 1, no quotient of list `a` that got a seat is below one of list `b` that didn't.
pub proof fn no_quotient_is_passed_over(
  winning: Round,
  votes: [Votes],
  slates: [Slate],
  seats: Int,
  a: Size,
  b: Size,
) {
  require is_winning(winning, votes, slates, seats) and a < votes.size and b < votes.size

  claim winning.seats_of(b) <= seats
  claim winning.seats_of(b) == quotients_of(slates, b, seats)
    or votes[a] * (winning.seats_of(b) + 1) >= votes[b] * winning.seats_of(a)

  (x, y) = (winning.sharing.shares[a], winning.sharing.shares[b])
  prove holds_off(x, y) and (not x.is_tied or (not x.is_used_up() and is_as_close(x, y)))
  prove x.seats == 0 or x.divisor_of(x.seats) == x.seats
}

// A decision changes only the rounds after its own, so it and the earlier ones still fit their
// ties.
pub proof fn revision_is_current(
  votes: [Votes],
  slates: [Slate],
  seats: Seats,
  minimum: Minimum,
  decisions: Decisions,
  tie: Round,
  chosen: [Number],
  revised: Decisions,
) {
  require slates.size == votes.size and minimum <= seats
  require elect(votes, slates, seats, minimum, decisions).rests_on(decisions)
  require elect(votes, slates, seats, minimum, decisions).next_tie() == tie
  require tie.is_decided_by(chosen) and revised == decisions.revised(tie.rule, chosen)

  claim elect(votes, slates, seats, minimum, revised).rests_on(revised)

  earlier_rounds_stay(votes, slates, seats, minimum, decisions, revised)
}
