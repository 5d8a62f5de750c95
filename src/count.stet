// The state of a count. It changes only by `Count.apply`, one action at a time.
import ./ballot { Ballot, Mark, Number, Step }
import ./seats { Seats, Votes, max_ballots }

pub type BoxSize = Int where 1 <= it <= max_ballots
pub type ListNames = List<Text> where it.size >= 1

// `box` is the number of ballots in the box.
pub data Election { title: Text, box: BoxSize, seats: Seats, lists: ListNames }

// What was keyed for a ballot at one step. With no mark, it erases that step's entry.
pub data Entry { ballot: Number, step: Step, mark: Mark? = none }

pub type Action = key(Entry)

pub type Refusal =
  | no_such_ballot
  | no_such_list
  | not_reached
  | has_later_entry(Step)
  | doubt_is_no_ruling

pub type Count { pub readonly election: Election, pub readonly ballots: List<Ballot> }
  claim @ballots.size == @election.box

// `votes` has the valid ballots for each list.
pub data Tally { votes: List<Votes>, invalid: Size = 0, unsettled: Votes = 0 }

pub fn Count.new(election: Election) -> Count {
  claim every ballot in result.ballots { ballot == Ballot {} }

  Count { election, ballots: List.filled(election.box, Ballot {}) }
}

pub fn Count.tally(self) -> Tally {
  // Every ballot is accounted for.
  claim result.votes.sum() + result.invalid + result.unsettled == @election.box

  // And each is counted as what it is.
  claim result.votes.size == @election.lists.size
  claim every list in 0..result.votes.size {
    result.votes[list] == @ballots.count(ballot => ballot.is_vote_for(list + 1))
  }

  claim result.unsettled == @ballots.count(ballot => ballot.standing() is :awaits(_))

  var votes = List.filled(@election.lists.size, Votes(0)), invalid: Size = 0, unsettled: Votes = 0
  for at, ballot in @ballots {
    invariant votes.sum() + invalid + unsettled == at

    match ballot.standing() {
      :settled(:vote(list)) => votes[list - 1] += 1
      :settled(:invalid) => invalid += 1
      :settled(:doubtful) => panic("a doubtful ballot is never settled")
      :awaits(_) => unsettled += 1
    }
  }

  Tally { votes, invalid, unsettled }
}

pub fn Count.refusal(self, action: Action) -> Refusal? {
  match action {
    :key(entry) => @entry_refusal(entry)
  }
}

fn Count.entry_refusal(self, entry: Entry) -> Refusal? {
  ballot = @ballots.get(entry.ballot - 1) else return :no_such_ballot
  if entry.mark is some(:vote(list)) and list > @election.lists.size { return :no_such_list }
  if not ballot.has_reached(entry.step) { return :not_reached }
  if ballot.latest_step() is some(latest) and Int(latest) > Int(entry.step) {
    return :has_later_entry(latest)
  }

  if entry.step == :committee and entry.mark == :doubtful { :doubt_is_no_ruling } else { none }
}

pub fn Count.apply(edit self, action: Action) {
  claim if fails { identical(self, old self) }

  // A key changes one entry of one ballot, and nothing else.
  claim if succeeds and action is :key(entry) {
    @election == old @election and every at in 0..@ballots.size {
      every step: Step {
        @ballots[at].entry(step)
          == if at + 1 == entry.ballot and step == entry.step {
            entry.mark
          } else {
            (old @ballots)[at].entry(step)
          }
      }
    }
  }

  if @refusal(action) is some(refusal) { fail refusal }
  match action {
    :key(entry) => {
      at = entry.ballot - 1
      @ballots[at] = @ballots[at].with_entry(entry.step, entry.mark)
    }
  }
}
