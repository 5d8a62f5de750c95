// The wording that the screen and the count record share.
import ./ballot { Mark, Step }
import ./count { Election, Refusal, Tally }

pub table step_title(step: Step) -> Str {
  :first_pass  => "First pass"
  :second_pass => "Second pass"
  :recheck     => "Recheck"
  :committee   => "Committee"
}

// A list is given with its number, since one might be called "Invalid".
pub fn list_name(election: Election, position: Size) -> Text {
  "{position + 1} {election.lists[position]}"
}

pub fn mark_name(election: Election, mark: Mark?) -> Text {
  match mark else return "" {
    :vote(list) => list_name(election, list - 1)
    :invalid => "invalid"
    :doubtful => "doubtful"
  }
}

pub fn balance(tally: Tally, box: Int) -> Text {
  settled = "{tally.votes.sum()} valid + {tally.invalid} invalid"
  "{settled} + {tally.unsettled} unsettled = {box} in the box"
}

pub fn reason(refusal: Refusal) -> Text {
  match refusal {
    :no_such_ballot => "No ballot has that number."
    :no_such_list => "No list has that number."
    :not_reached => "This ballot hasn't been through the step before."
    :has_later_entry(step) =>
      "This ballot has a later entry. Erase it first, under {step_title(step)}."
    :doubt_is_no_ruling => "The committee has to give the ballot to a list, or rule it invalid."
    :ballots_unsettled => "Some ballots are still unsettled."
    :no_tie => "There's no tie to decide."
    :wrong_winners => "Choose one of the tied lists for each tied seat."
    :tie_undecided => "The committee has to decide the tie first."
    :already_final => "The result is final, so nothing can be changed."
  }
}
