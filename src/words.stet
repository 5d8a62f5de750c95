// The wording that the screen and the count record share.
import ./ballot { Mark, Step }
import ./council { are_in_effect, could_change }
import ./count { Count, Election, Outcome, Refusal, Tally }
import ./outlook { challenge }
import ./round { Round }
import ./seats { Quotient }

pub table step_title(step: Step) -> Str {
  :first_pass  => "First pass"
  :second_pass => "Second pass"
  :recheck     => "Recheck"
  :committee   => "Committee"
}

// A list is given with its number, since one might be called "Invalid".
pub fn list_name(election: Election, position: Size) -> Text {
  "{position + 1} {election.lists[position]}"
}

pub fn mark_name(election: Election, mark: Mark?) -> Text {
  match mark else return "" {
    :vote(list) => list_name(election, list - 1)
    :invalid => "invalid"
    :doubtful => "doubtful"
  }
}

pub fn balance(tally: Tally, box: Int) -> Text {
  settled = "{tally.votes.sum()} valid + {tally.invalid} invalid"
  "{settled} + {tally.unsettled} unsettled = {box} in the box"
}

// Whether the text opens by saying this of the count's unsettled ballots.
pub spec fn says(text: [u8], count: Count, verdict: [u8]) -> Bool {
  unsettled = count.ballots.count(ballot => ballot.standing() is :awaits(_))
  doubtful = count.ballots.count(ballot => ballot.standing() == :awaits(:committee))
  kind = if doubtful == unsettled { " doubtful" } else { " unsettled" }
  noun = if unsettled == 1 { " ballot " } else { " ballots " }
  ("The " + decimal_with_commas(unsettled) + kind + noun + verdict).is_prefix_of(text)
}

// Says whether the unsettled ballots could move a seat, or once there are none, what's left to do.
pub fn prospect(count: Count, outcome: Outcome) -> Text {
  proved require count.has_outcome(outcome)

  claim if outcome.tally.unsettled > 0 {
    moves = could_change(outcome.council, outcome.tally.unsettled)
    says(result, count, "COULD move a seat.") == moves
      and says(result, count, "can't move a seat.") == not moves
  }

  unsettled = outcome.tally.unsettled
  if unsettled == 0 {
    if outcome.tally.votes.sum() == 0 { return "No ballot is valid, so no seat is given." }
    if outcome.council.open_tie() is some(open) {
      return "{tie(count, open)} The committee has to decide."
    }

    return "Every ballot is settled."
  }

  kind = if count.awaiting(:committee) == unsettled { "doubtful" } else { "unsettled" }
  ballots = unsettled.with_noun("{kind} ballot", "{kind} ballots")
  verb = if could_change(outcome.council, unsettled) { "COULD" } else { "can't" }
  "The {ballots} {verb} move a seat.{closest_race(count, outcome)}"
}

fn closest_race(count: Count, outcome: Outcome) -> Text {
  if outcome.has_open_tie() { return " As it stands, there's a tie." }
  if count.minimum > 0 and are_in_effect(count.slates) { return "" }

  election = count.election
  shares = outcome.council.winning.sharing.shares
  if outcome.council.winning.sharing.vacant_seats > 0 and outcome.tally.votes.sum() > 0 {
    waiting = shares.find_where(share => share.has_next()) else return ""
    return " With 1 more vote, {election.lists[waiting]} would take a vacant seat."
  }

  var races = List<(Size, outlook.Challenge)>()
  for list in 0..shares.size {
    if challenge(shares, list) is some(found) { races.push((list, found)) }
  }

  (list, closest) = races.min_by(race => (race.1.votes, race.1.only_ties)) else return ""
  votes = closest.votes.with_noun("more vote", "more votes")
  holders = closest.holders.map(holder => Text(election.lists[holder]))
  effect = if closest.only_ties {
    "tie with {series(holders)} for a seat"
  } else {
    "take a seat from {series(holders, "or")}"
  }

  " With {votes}, {election.lists[list]} would {effect}."
}

pub fn division(quotient: Quotient) -> Text { "{quotient.votes} / {quotient.divisor}" }

pub fn tie(count: Count, round: Round) -> Text {
  var names = List<Text>()
  for list, share in round.sharing.shares {
    if not share.is_tied { continue }
    (name, quotient) = (count.election.lists[list], share.next())
    names.push(match round.rule {
      :winning => name
      :stepping_back =>
        "{name} ({count.slates[list][quotient.divisor - 1].name}, {division(quotient)})"
      :filling => "{name} ({division(quotient)})"
    })
  }

  number = round.to_choose()
  stake: Text = match round.rule {
    :winning if number == 1 => "the last seat"
    :winning => "the last {number} seats"
    :stepping_back if number == 1 => "being the last to step back"
    :stepping_back => "being the last {number} to step back"
    :filling if number == 1 => "the last freed seat"
    :filling => "the last {number} freed seats"
  }

  "{series(names)} tie for {stake}."
}

pub fn series(names: [Text], conjunction: Str = "and") -> Text {
  if names.size < 2 { return names.join("") }
  "{names[..names.size - 1].join(", ")} {conjunction} {names[names.size - 1]}"
}

pub fn capitalized(text: Str) -> Text {
  first = text.first_bytes(1)
  "{first.upper_ascii()}{text[first.size..]}"
}

pub fn reason(refusal: Refusal) -> Text {
  match refusal {
    :no_such_ballot => "No ballot has that number."
    :no_such_list => "No list has that number."
    :not_reached => "This ballot hasn't been through the step before."
    :has_later_entry(step) =>
      "This ballot has a later entry. Erase it first, under {step_title(step)}."
    :doubt_is_no_ruling => "The committee has to give the ballot to a list, or rule it invalid."
    :would_drop_entries => "A ballot with a higher number has been keyed. Erase its entries first."
    :repeated_name(name) => "Two candidates are called {name}. Nobody can stand twice, on any list."
    :minimum_above_seats => "The minimum can't be more than the number of seats."
    :candidates_lacking => "Every list needs its candidates first. Press c to enter them."
    :ballots_unsettled => "Some ballots are still unsettled."
    :no_tie => "There's no tie to decide."
    :wrong_winners => "Choose one of the tied lists for each tied seat."
    :tie_undecided => "The committee has to decide the tie first."
    :already_final => "The result is final, so nothing can be changed."
  }
}
