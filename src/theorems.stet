// What's proved of every count's result. It rests on council_theorems.stet.
part proofs/theorems

import ./ballot { Ballot }
import ./council {
  are_in_effect, could_change, no_quotient_is_passed_over, people_fill_the_council,
  safe_people_stay, shown_seats_add_up,
}
import ./count { Count, Outcome }
import ./round { seats_add_up }
import ./words { prospect, says }

// The seats that users read, with the committee's tied seats and the vacant ones, are all of the
// council's.
pub proof fn seats_fill_the_council(count: Count, outcome: Outcome) {
  require count.has_outcome(outcome)

  spec winning = outcome.council.winning
  spec given = range_list(0, count.election.lists.size).sum(list => outcome.council.seats_of(list))
  claim if count.final_at is not none {
    given + winning.sharing.vacant_seats == count.election.seats
  }

  // A final result has every tie decided, and names the people if any were entered.
  claim if count.final_at is not none {
    outcome.council.is_closed()
      and (outcome.council.people is not none or every slate in count.slates { slate.size == 0 })
  }

  // Before it's final too, only the seats in an undecided tie are held back.
  spec held_back = if winning.has_open_tie() { winning.sharing.tied_seats } else { 0 }
  claim given + held_back + winning.sharing.vacant_seats == count.election.seats

  // With no votes every seat is vacant. With some, none is unless the candidates have run out.
  claim if outcome.tally.votes.sum() == 0 { given + held_back == 0 }
  claim winning.sharing.vacant_seats == 0 or every list, votes in outcome.tally.votes {
    votes == 0
      or (are_in_effect(count.slates) and winning.seats_of(list) == count.slates[list].size)
  }

  seats_add_up(winning, count.election.seats)
  shown_seats_add_up(
    outcome.council, outcome.tally.votes, count.slates, count.election.seats, count.minimum,
  )
}

// However the committee decides a tie, no list is cheated under rule 1.
pub proof fn seats_follow_the_votes(count: Count, outcome: Outcome, a: Size, b: Size) {
  require count.has_outcome(outcome)
  require a < count.election.lists.size and b < count.election.lists.size

  spec votes = outcome.tally.votes
  spec winning = outcome.council.winning
  spec has_nobody_left = are_in_effect(count.slates) and winning.seats_of(b) == count.slates[b].size

  // No quotient that got a seat is below one that didn't.
  claim has_nobody_left or votes[a] * (winning.seats_of(b) + 1) >= votes[b] * winning.seats_of(a)

  claim if votes[b] > votes[a] {
    has_nobody_left or winning.seats_of(b) >= winning.seats_of(a)
  }

  claim if votes[a] == 0 {
    winning.seats_of(a) == 0 and outcome.council.seats_of(a) == 0
  }

  no_quotient_is_passed_over(winning, votes, count.slates, count.election.seats, a, b)
  people_fill_the_council(outcome.council, votes, count.slates, count.election.seats, count.minimum)
}

// Once users have read "can't move a seat", the same people are elected, no list's seats change and
// no tie arises, whatever becomes of the ballots that were unsettled.
pub proof fn cant_move_is_true(now: Count, before: Outcome, later: Count, after: Outcome) {
  require now.has_outcome(before) and later.has_outcome(after)
  require before.tally.unsettled > 0 and later.election == now.election
  require later.slates == now.slates and later.minimum == now.minimum
  require every at, ballot in now.ballots {
    ballot.standing() is :awaits(_) or later.ballots[at].standing() == ballot.standing()
  }

  claim if prospect(now, before) returns text and says(text, now, "can't move a seat.") {
    after.council.has_no_tie()
      and after.council.people == before.council.people
      and every list in 0..now.election.lists.size {
        after.council.seats_of(list) == before.council.seats_of(list)
      }
  }

  (votes, unsettled) = (before.tally.votes, before.tally.unsettled)
  prove every list in 0..votes.size {
    votes[list] <= after.tally.votes[list] <= votes[list] + unsettled
  } by {
    gains_only_unsettled(now.ballots, later.ballots, list + 1)
  }

  if could_change(before.council, unsettled) returns moves and not moves {
    safe_people_stay(
      before.council, after.council, votes, after.tally.votes, now.slates, now.election.seats,
      now.minimum, unsettled,
    )
  }
}
