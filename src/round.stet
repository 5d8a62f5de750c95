// The sharing of seats under one of the three rules, and the committee's decision on its tie.
part proofs/round

import ./ballot { Number }
import ./seats { Sharing, Votes, is_fair }

// Rules 1, 2 and 3, whose rounds go by these names everywhere. Under `stepping_back`, the unmarked
// winners compete for the seats that they may keep.
pub type Rule = winning | stepping_back | filling

// `chosen` is empty until the committee has decided.
pub data Round { rule: Rule, sharing: Sharing, chosen: List<Number> = [] }

// How many of the tied lists the committee has to choose. They each get a seat, except that when
// stepping back they're the ones that don't.
pub fn Round.to_choose(self) -> Int {
  if @rule != :stepping_back { return @sharing.tied_seats }
  @sharing.shares.count(share => share.is_tied) - @sharing.tied_seats
}

// The committee chooses just that many different lists, all of them tied.
pub spec fn Round.is_decided_by(self, chosen: [Number]) -> Bool {
  shares = @sharing.shares
  0 < chosen.size == @to_choose()
    and (every list in chosen { list <= shares.size and shares[list - 1].is_tied })
    and every i in 0..chosen.size {
      every j in 0..i { chosen[i] != chosen[j] }
    }
}

pub fn Round.accepts(self, chosen: [Number]) -> Bool {
  claim result == @is_decided_by(chosen)

  are_tied = chosen.all(list => @sharing.shares.get(list - 1) is some(share) and share.is_tied)
  are_different = every i in 0..chosen.size {
    every j in 0..i { chosen[i] != chosen[j] }
  }

  0 < chosen.size == @to_choose() and are_tied and are_different
}

pub spec fn Round.is_closed(self) -> Bool { @sharing.tied_seats == 0 or @is_decided_by(@chosen) }

pub fn Round.has_open_tie(self) -> Bool {
  claim result == not @is_closed()

  @sharing.tied_seats > 0 and not @accepts(@chosen)
}

// The seats of the list at this position, with any that the committee has given it.
pub fn Round.seats(self, list: Size) -> Size {
  claim result == @seats_of(list)

  share = @sharing.shares[list]
  if not share.is_tied or @chosen.is_empty() { return share.seats }
  share.seats + Int(@chosen.has(list + 1) != (@rule == :stepping_back))
}

// The same, for claims to add up.
pub spec fn Round.seats_of(self, list: Int) -> Int {
  share = @sharing.shares.get(list) else return 0
  is_chosen = is_among(@chosen, list)
  wins_tie = if @rule == :stepping_back { @chosen.size > 0 and not is_chosen } else { is_chosen }
  share.seats + Int(share.is_tied and wins_tie)
}

// Lists are chosen by their numbers, which count from 1.
spec fn is_among(chosen: [Number], position: Int) -> Bool {
  any list in chosen { list == position + 1 }
}

// Whether it shares this many seats fairly, among lists with these votes.
pub spec fn Round.shares_out(self, votes: [Votes], seats: Int) -> Bool {
  @sharing.shares.size == votes.size
    and (every list in 0..votes.size { @sharing.shares[list].votes == votes[list] })
    and is_fair(@sharing, seats)
}

// The most seats that the list at this position could get.
pub spec fn Round.room_of(self, list: Int) -> Int {
  if @sharing.shares.get(list) is some(share) and share.votes > 0 {
    share.divisors.size()
  } else {
    0
  }
}

// The committee gives out just the tied seats, and a seat is vacant only if no list has room.
pub proof fn seats_add_up(round: Round, seats: Int) {
  require is_fair(round.sharing, seats)

  spec lists = round.sharing.shares.size
  spec given = range_list(0, lists).sum(list => round.seats_of(list))
  spec vacant = round.sharing.vacant_seats
  claim if round.is_closed() { given + vacant == seats }
  claim if round.chosen.size == 0 { given + round.sharing.tied_seats + vacant == seats }
  claim every list in 0..lists { 0 <= round.seats_of(list) <= round.room_of(list) }
  claim vacant == 0 or every list in 0..lists { round.seats_of(list) == round.room_of(list) }

  if round.is_decided_by(round.chosen) { decision_adds_up(round) }
}
