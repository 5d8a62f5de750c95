// The state of a count. It changes only by `Count.apply`, one action at a time.
import json { Json }
import ./ballot { Ballot, Mark, Number, Step, is_on_the_paper }
import ./candidates { Slate, fits_in, new_key, repeated_name, saved_key }
import ./council { Council, Decisions, elect, revision_is_current }
import ./round { Round }
import ./seats { Minimum, Seats, Votes, max_ballots }

pub type BoxSize = Int where 1 <= it <= max_ballots
pub type Name = Text where not it.is_blank() and not it.chars.any(char => char.is_unsafe_to_print())
pub type ListNames = List<Name> where it.size >= 1

// `box` is the number of ballots in the box.
pub data Election { title: Name, box: BoxSize, seats: Seats, lists: ListNames }

// What was keyed for a ballot at one step. With no mark, it erases that step's entry.
pub data Entry { ballot: Number, step: Step, mark: Mark? = none }

// All of one list's candidates.
pub data Nomination { list: Number, candidates: Slate }

pub type Action =
  | key(Entry)
  | correct_box(BoxSize)
  | correct_seats(Seats)
  // The lists that the committee chooses in the next tie.
  | decide_tie(List<Number>)
  | declare_final(Moment)
  | set_candidates(Nomination)
  | set_minimum(Minimum)

pub Election is Json { is_saved = true }

// The journal uses this name for lines of its own.
pub Action is Json {
  is_saved = true
  removed = ["announce_line"]
}

pub type Refusal =
  | no_such_ballot
  | no_such_list
  | not_reached
  | has_later_entry(Step)
  | doubt_is_no_ruling
  | would_drop_entries
  | repeated_name(Name)
  | minimum_above_seats
  | candidates_lacking
  | ballots_unsettled
  | no_tie
  | wrong_winners
  | tie_undecided
  | already_final

pub type Count {
  pub readonly election: Election,
  pub readonly ballots: List<Ballot>,
  pub readonly slates: List<Slate>,
  // The fewest seats that the minority gender should have.
  pub readonly minimum: Minimum = 0,
  pub readonly decisions: Decisions = Decisions {},
  pub readonly final_at: Moment? = none,
}
  claim @ballots.size == @election.box
  claim every ballot in @ballots { ballot.is_in_order(@election.lists.size) }
  claim @slates.size == @election.lists.size
  claim @minimum <= @election.seats

  // Nobody stands twice, by the rules for names that every journal has kept to.
  claim every list in 0..@slates.size { fits_in(@slates, list, @slates[list], saved_key) }

  // The committee's decisions, if there are any, are about the ties as they stand now.
  claim if can_be_counted(@election, @ballots, @slates, @minimum)
      and outcome_of(@election, @ballots, @slates, @minimum, @decisions) returns outcome {
        @decisions == Decisions {} or are_current(@decisions, outcome)
      }

  // No result is final while a ballot is unsettled, a tie is undecided or candidates are lacking,
  // and a final result never changes.
  claim @final_at is none or every ballot in @ballots { ballot.standing() is :settled(_) }
  claim if @final_at is not none and can_be_counted(@election, @ballots, @slates, @minimum) {
    not outcome_of(@election, @ballots, @slates, @minimum, @decisions).has_open_tie()
  }

  claim @final_at is none or is_complete(@slates, @minimum)
  claim every method { old @final_at is none or identical(self, old self) }

// `votes` has the valid ballots for each list.
pub data Tally { votes: List<Votes>, invalid: Size = 0, unsettled: Votes = 0 }

// The result as it stands, from the ballots that are settled.
pub data Outcome { tally: Tally, council: Council }

pub fn Outcome.has_open_tie(self) -> Bool { @council.open_tie() is not none }

// Whether the list at this position is in a tie under rule 1 that the committee has yet to decide.
pub fn Outcome.is_tied_for_a_seat(self, list: Size) -> Bool {
  @council.winning.sharing.shares[list].is_tied and @council.winning.has_open_tie()
}

pub fn Outcome.seats(self, list: Size) -> Size {
  claim result == @council.seats_of(list)

  @council.seats(list)
}

pub fn Count.new(election: Election) -> Count {
  claim every ballot in result.ballots { ballot == Ballot {} }
  claim result.election == election and result.decisions == Decisions {} and result.final_at is none
  claim result.minimum == 0 and every slate in result.slates { slate.is_empty() }

  Count {
    election,
    ballots: List.filled(election.box, Ballot {}),
    slates: List.filled(election.lists.size, Slate()),
  }
}

// Every list has a candidate, or else there are no candidates and no minimum.
pub spec fn is_complete(slates: [Slate], minimum: Int) -> Bool {
  (every slate in slates { slate.size > 0 })
    or (minimum == 0 and every slate in slates { slate.size == 0 })
}

pub fn Count.lacks_candidates(self) -> Bool {
  claim result == not is_complete(@slates, @minimum)

  is_begun = @minimum > 0 or @slates.any(slate => not slate.is_empty())
  is_begun and @slates.any(slate => slate.is_empty())
}

// This and `outcome_of` take a Count's fields, so that its own claims can call them.
fn tally_of(ballots: [Ballot], list_count: Size) -> Tally {
  proved require ballots.size <= max_ballots
  proved require every ballot in ballots { ballot.is_in_order(list_count) }

  claim never panics
  claim terminates

  // Every ballot is accounted for.
  claim result.votes.sum() + result.invalid + result.unsettled == ballots.size

  // And each is counted as what it is.
  claim result.votes.size == list_count
  claim every list in 0..result.votes.size {
    result.votes[list] == ballots.count(ballot => ballot.is_vote_for(list + 1))
  }

  claim result.unsettled == ballots.count(ballot => ballot.standing() is :awaits(_))

  var votes = List.filled(list_count, Votes(0)), invalid: Size = 0, unsettled: Votes = 0
  for at, ballot in ballots {
    invariant votes.sum() + invalid + unsettled == at

    match ballot.standing() {
      :settled(:vote(list)) => votes[list - 1] += 1
      :settled(:invalid) => invalid += 1
      :settled(:doubtful) => panic("a doubtful ballot is never settled")
      :awaits(_) => unsettled += 1
    }
  }

  Tally { votes, invalid, unsettled }
}

pub fn Count.awaiting(self, step: Step) -> Size {
  @ballots.count(ballot => ballot.standing() == :awaits(step))
}

pub fn Count.outcome(self) -> Outcome {
  claim never panics
  claim terminates
  claim result.tally == tally_of(@ballots, @election.lists.size)
  claim result.council == elect(result.tally.votes, @slates, @election.seats, @minimum, @decisions)
  claim result.council.follows_rules(result.tally.votes, @slates, @election.seats, @minimum)
  claim result.tally.votes.sum() + result.tally.invalid + result.tally.unsettled == @election.box

  outcome_of(@election, @ballots, @slates, @minimum, @decisions)
}

// Unlike `==` alone, this tells a proof that the call returned.
pub spec fn Count.has_outcome(self, outcome: Outcome) -> Bool {
  @outcome() returns _ and @outcome() == outcome
}

// This is true of every Count. But with some proofs in its cache, `stet prove` can try a claim of
// Count's on values that break the others, so those that call `outcome_of` ask this first.
spec fn can_be_counted(
  election: Election,
  ballots: [Ballot],
  slates: [Slate],
  minimum: Int,
) -> Bool {
  slates.size == election.lists.size
    and minimum <= election.seats
    and ballots.size <= max_ballots
    and every ballot in ballots { ballot.is_in_order(election.lists.size) }
}

fn outcome_of(
  election: Election,
  ballots: [Ballot],
  slates: [Slate],
  minimum: Minimum,
  decisions: Decisions,
) -> Outcome {
  proved require can_be_counted(election, ballots, slates, minimum)

  claim never panics
  claim terminates
  claim result.tally == tally_of(ballots, election.lists.size)
  claim result.council == elect(result.tally.votes, slates, election.seats, minimum, decisions)

  tally = tally_of(ballots, election.lists.size)
  Outcome { tally, council: elect(tally.votes, slates, election.seats, minimum, decisions) }
}

// The new actions that have to be accepted. All others have to be refused.
pub spec fn Count.allows_new(self, action: Action, outcome: Outcome) -> Bool {
  @allows_saved(action, outcome)
    and if action is :set_candidates(Nomination { list, candidates }) {
      fits_in(@slates, list - 1, candidates, new_key)
    }
}

// The same for an action that's read back from a journal. An earlier version may have saved it, so
// a stricter rule belongs in `allows_new`.
pub spec fn Count.allows_saved(self, action: Action, outcome: Outcome) -> Bool {
  @final_at is none and match action {
    :key(entry) => @allows_entry(entry)
    :correct_box(box) => every at, ballot in @ballots { at < box or ballot == Ballot {} }
    :correct_seats(seats) => seats >= @minimum
    :set_minimum(minimum) => minimum <= @election.seats
    :set_candidates(Nomination { list, candidates }) =>
      list <= @election.lists.size and fits_in(@slates, list - 1, candidates, saved_key)
    :decide_tie(winners) => decides_tie(outcome, winners)
    :declare_final(_) =>
      outcome.tally.unsettled == 0 and not outcome.has_open_tie() and is_complete(@slates, @minimum)
  }
}

spec fn Count.allows_entry(self, entry: Entry) -> Bool {
  entry.ballot <= @election.box
    and @ballots[entry.ballot - 1].calls_for(entry.step)
    and (every later: Step {
      if Int(later) > Int(entry.step) { @ballots[entry.ballot - 1].entry(later) is none }
    })
    and (if entry.mark is some(mark) { is_on_the_paper(mark, @election.lists.size) })
    and not (entry.step == :committee and entry.mark == :doubtful)
}

pub fn Count.refusal_of_new(self, action: Action) -> Refusal? {
  claim (result is none) == @allows_new(action, @outcome())

  if @refusal_of_saved(action) is some(refusal) { return refusal }
  :set_candidates(Nomination { list, candidates }) = action else return none
  :repeated_name(try repeated_name(@slates, list - 1, candidates, new_key))
}

fn Count.refusal_of_saved(self, action: Action) -> Refusal? {
  claim (result is none) == @allows_saved(action, @outcome())

  if @final_at is not none { return :already_final }
  match action {
    :key(entry) => @entry_refusal(entry)
    :correct_box(box) => @box_refusal(box)
    :correct_seats(seats) => minimum_refusal(@minimum, seats)
    :set_minimum(minimum) => minimum_refusal(minimum, @election.seats)
    :set_candidates(nomination) => @candidates_refusal(nomination)
    :decide_tie(winners) => @tie_refusal(winners)
    :declare_final(_) if @lacks_candidates() => :candidates_lacking
    :declare_final(_) => final_refusal(@outcome())
  }
}

fn minimum_refusal(minimum: Minimum, seats: Seats) -> Refusal? {
  if minimum > seats { :minimum_above_seats } else { none }
}

fn Count.candidates_refusal(self, nomination: Nomination) -> Refusal? {
  if nomination.list > @slates.size { return :no_such_list }
  :repeated_name(try repeated_name(@slates, nomination.list - 1, nomination.candidates, saved_key))
}

// Once every ballot is settled, the committee decides one tie at a time.
spec fn decides_tie(outcome: Outcome, winners: [Number]) -> Bool {
  outcome.tally.unsettled == 0
    and outcome.council.next_tie() is some(tie)
    and tie.is_decided_by(winners)
}

spec fn are_current(decisions: Decisions, outcome: Outcome) -> Bool {
  outcome.tally.unsettled == 0 and outcome.council.rests_on(decisions)
}

// Returns the tie that the committee can decide now, or fails with the reason why there's none.
pub fn Count.tie_to_decide(self) -> Round {
  if @final_at is not none { fail Refusal.already_final }
  outcome = @outcome()
  if outcome.tally.unsettled > 0 { fail Refusal.ballots_unsettled }
  outcome.council.next_tie() else fail Refusal.no_tie
}

fn Count.tie_refusal(self, winners: [Number]) -> Refusal? {
  claim (result is none) == (@final_at is none and decides_tie(@outcome(), winners))

  tie = @tie_to_decide() catch refusal { return refusal }
  if tie.accepts(winners) { none } else { :wrong_winners }
}

fn final_refusal(outcome: Outcome) -> Refusal? {
  if outcome.tally.unsettled > 0 { return :ballots_unsettled }
  if outcome.has_open_tie() { :tie_undecided } else { none }
}

fn Count.box_refusal(self, box: BoxSize) -> Refusal? {
  drops_entries = any at in box..@ballots.size { @ballots[at] != Ballot {} }
  if drops_entries { :would_drop_entries } else { none }
}

fn Count.entry_refusal(self, entry: Entry) -> Refusal? {
  claim (result is none) == @allows_entry(entry)

  ballot = @ballots.get(entry.ballot - 1) else return :no_such_ballot
  if entry.mark is some(:vote(list)) and list > @election.lists.size { return :no_such_list }
  if not ballot.has_reached(entry.step) { return :not_reached }
  if ballot.latest_step() is some(latest) and Int(latest) > Int(entry.step) {
    return :has_later_entry(latest)
  }

  if entry.step == :committee and entry.mark == :doubtful { :doubt_is_no_ruling } else { none }
}

// Applies an action that has been saved. Ask `refusal_of_new` before saving one.
pub fn Count.apply(edit self, action: Action) {
  claim never panics
  claim terminates
  claim succeeds == (old self).allows_saved(action, (old self).outcome())
  claim if fails { identical(self, old self) }

  // No ballot gets stuck. The step that it awaits takes any list or "invalid", and is then done.
  claim if action is :key(entry)
      and (old @ballots).get(entry.ballot - 1) is some(ballot)
      and ballot.standing() == :awaits(entry.step)
      and entry.mark is some(mark)
      and mark != :doubtful
      and is_on_the_paper(mark, @election.lists.size) {
    succeeds and match @ballots[entry.ballot - 1].standing() {
      :settled(settled) => settled == mark
      :awaits(next) => Int(next) > Int(entry.step)
    }
  }

  // A key changes one entry of one ballot, and nothing else.
  claim if succeeds and action is :key(entry) {
    @election == old @election and every at in 0..@ballots.size {
      every step: Step {
        @ballots[at].entry(step)
          == if at + 1 == entry.ballot and step == entry.step {
            entry.mark
          } else {
            (old @ballots)[at].entry(step)
          }
      }
    }
  }

  // A corrected number is the one that was asked for, and the rest of the election is as it was.
  claim if succeeds and action is :correct_box(box) {
    @election == Election { ..old @election, box }
  }

  claim if succeeds and action is :correct_seats(seats) {
    @election == Election { ..old @election, seats }
  }

  // Candidates and the minimum change only by asking, and then no ballot or other number does.
  claim @minimum
    == if succeeds and action is :set_minimum(minimum) { minimum } else { old @minimum }
  claim if succeeds and action is :set_candidates(nomination) {
    @slates == (old @slates).with_item_at(nomination.list - 1, nomination.candidates)
  } else {
    @slates == old @slates
  }

  claim if action is :set_candidates(_) | :set_minimum(_) {
    @election == old @election and @ballots == old @ballots
  }

  // Correcting a number loses no entry, and adds none.
  claim if action is :correct_box(_) | :correct_seats(_) {
    every at in 0..max_ballots {
      (@ballots.get(at) else Ballot {}) == ((old @ballots).get(at) else Ballot {})
    }
  }

  // The committee's decision stands only for the ballots and seats that it was made on.
  claim if succeeds and action is not :decide_tie(_) | :declare_final(_) {
    @decisions == Decisions {}
  }

  claim if succeeds and action is :decide_tie(winners) and (old self).outcome() returns before {
    decides_tie(before, winners)
      and before.council.next_tie() is some(tie)
      and @decisions == (old @decisions).revised(tie.rule, winners)
      and identical(self, Count { ..old self, decisions: @decisions })
  }

  // A result can be made final just when no ballot, tie or list is left open, and only by asking.
  claim if action is :declare_final(_)
      and old @final_at is none
      and (old self).outcome() returns before {
    succeeds
      == (before.tally.unsettled == 0
        and not before.has_open_tie()
        and is_complete(@slates, @minimum))
  }

  claim if succeeds and action is :declare_final(at) {
    identical(self, Count { ..old self, final_at: at })
  } else {
    @final_at == old @final_at
  }

  if @refusal_of_saved(action) is some(refusal) { fail refusal }
  match action {
    :key(entry) => {
      at = entry.ballot - 1
      @ballots[at] = @ballots[at].with_entry(entry.step, entry.mark)
      @decisions = Decisions {}
    }
    :correct_box(box) => {
      @election.box = box
      @ballots.truncate(box)
      @ballots.grow_to(box, Ballot {})
      @decisions = Decisions {}
    }
    :correct_seats(seats) => {
      @election.seats = seats
      @decisions = Decisions {}
    }
    :set_candidates(nomination) => {
      @slates[nomination.list - 1] = nomination.candidates
      @decisions = Decisions {}
    }
    :set_minimum(minimum) => {
      @minimum = minimum
      @decisions = Decisions {}
    }
    :decide_tie(winners) => @decisions = @decisions_with(winners)
    :declare_final(at) => @final_at = at
  }
}

fn Count.decisions_with(self, winners: [Number]) -> Decisions {
  proved require decides_tie(@outcome(), winners)

  claim never panics
  claim terminates
  claim @outcome().council.next_tie() is some(next)
    and result == @decisions.revised(next.rule, winners)
  claim if outcome_of(@election, @ballots, @slates, @minimum, result) returns after {
    are_current(result, after)
  }

  outcome = @outcome()
  tie = outcome.council.next_tie() else panic("a decision without a tie is refused")
  revised = @decisions.revised(tie.rule, winners)
  proof revision_is_current(
    outcome.tally.votes, @slates, @election.seats, @minimum, @decisions, tie, winners, revised,
  )
  revised
}
