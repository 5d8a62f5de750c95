// One paper ballot, and the entries that have been keyed for it.

// Ballots and lists are numbered from 1, as they are on paper.
pub type Number = Size where it >= 1

pub type Mark = vote(Number) | invalid | doubtful

// Who looks at a ballot, in order. Only a disagreement is rechecked, and only a doubtful ballot
// goes to the committee.
pub type Step = first_pass | second_pass | recheck | committee

pub type Standing = settled(Mark) | awaits(Step)

pub data Ballot {
  first_pass: Mark? = none,
  second_pass: Mark? = none,
  recheck: Mark? = none,
  ruling: Mark? = none,
}

pub fn Ballot.entry(self, step: Step) -> Mark? {
  match step {
    :first_pass => @first_pass
    :second_pass => @second_pass
    :recheck => @recheck
    :committee => @ruling
  }
}

// Returns the ballot with that step's entry replaced, or erased if `mark` is none.
pub fn Ballot.with_entry(self, step: Step, mark: Mark?) -> Ballot {
  claim every other: Step {
    result.entry(other) == if other == step { mark } else { @entry(other) }
  }

  match step {
    :first_pass => Ballot { ..self, first_pass: mark }
    :second_pass => Ballot { ..self, second_pass: mark }
    :recheck => Ballot { ..self, recheck: mark }
    :committee => Ballot { ..self, ruling: mark }
  }
}

// The rules, in terms of the entries alone. The code mustn't share these, or a slip would change
// both.
pub spec fn Ballot.passes_differ(self) -> Bool {
  @first_pass is some(first) and @second_pass is some(second) and first != second
}

// Both passes keyed this mark, or they differed and the recheck did.
pub spec fn Ballot.volunteers_found(self, mark: Mark) -> Bool {
  (@first_pass == mark and @second_pass == mark) or (@passes_differ() and @recheck == mark)
}

// Whether the entries before this step call for it.
pub spec fn Ballot.calls_for(self, step: Step) -> Bool {
  match step {
    :first_pass => true
    :second_pass => @first_pass is not none
    :recheck => @passes_differ()
    :committee => @volunteers_found(:doubtful)
  }
}

// Each entry was called for and names no list beyond `list_count`, and a ruling is never a doubt.
pub spec fn Ballot.is_in_order(self, list_count: Int) -> Bool {
  @ruling != :doubtful and every step: Step {
    if @entry(step) is some(mark) { @calls_for(step) and is_on_the_paper(mark, list_count) }
  }
}

pub spec fn is_on_the_paper(mark: Mark, list_count: Int) -> Bool {
  if mark is :vote(list) { list <= list_count }
}

pub fn Ballot.standing(self) -> Standing {
  // It's settled just when the volunteers found an answer, or they found it doubtful and the
  // committee gave one. A doubt is never an answer.
  claim every mark: Mark {
    (result == :settled(mark))
      == (mark != :doubtful
        and (@volunteers_found(mark) or (@volunteers_found(:doubtful) and @ruling == mark)))
  }

  // Until then, it awaits the first step that it needs and hasn't had.
  claim if result is :awaits(step) {
    match step {
      :first_pass => @first_pass is none
      :second_pass => @first_pass is not none and @second_pass is none
      :recheck => @passes_differ() and @recheck is none
      :committee => @volunteers_found(:doubtful) and @ruling is none | some(:doubtful)
    }
  }

  // Nobody settles a ballot alone: it has had both passes, and if they differ, a recheck too.
  claim if result is :settled(_) {
    @first_pass is not none
      and @second_pass is not none
      and (@first_pass == @second_pass or @recheck is not none)
  }

  // The committee can't overrule volunteers who keyed no doubt.
  claim if @first_pass != :doubtful and @second_pass != :doubtful and @recheck != :doubtful {
    result != :awaits(:committee)
      and if result is :settled(mark) { @second_pass == mark or @recheck == mark }
  }

  if @first_pass is none { return :awaits(:first_pass) }
  if @second_pass is none { return :awaits(:second_pass) }
  found = @finding() else return :awaits(:recheck)
  if found != :doubtful { return :settled(found) }
  if @ruling is some(mark) and mark != :doubtful { :settled(mark) } else { :awaits(:committee) }
}

// What the volunteers have made of it between them, if they've finished.
fn Ballot.finding(self) -> Mark? {
  if @is_disputed() { @recheck } else { @second_pass }
}

pub fn Ballot.is_disputed(self) -> Bool {
  @first_pass is not none and @second_pass is not none and @first_pass != @second_pass
}

// Returns whether the ballot awaits this step, or has been through it.
pub fn Ballot.has_reached(self, step: Step) -> Bool {
  @entry(step) is not none or @standing() == :awaits(step)
}

// The last step that has an entry. Earlier entries can't change, since that one rests on them.
pub fn Ballot.latest_step(self) -> Step? {
  if @ruling is not none { return :committee }
  if @recheck is not none { return :recheck }
  if @second_pass is not none { return :second_pass }
  if @first_pass is not none { :first_pass } else { none }
}

pub spec fn Ballot.is_vote_for(self, list: Int) -> Bool {
  @standing() is :settled(:vote(number)) and number == list
}
