// The sharing of seats under one of the three rules, and the committee's decision on its tie.
part proofs/round

import ./ballot { Number }
import ./seats { Share, Sharing }

// Under `stepping_back`, the unmarked winners compete for the seats that they may keep.
pub type Rule = seats | stepping_back | filling

// `chosen` is empty until the committee has decided.
pub data Round { rule: Rule, sharing: Sharing, chosen: List<Number> }

// How many of the tied lists the committee has to choose. They each get a seat, except that when
// stepping back they're the ones that don't.
pub fn Round.to_choose(self) -> Int {
  if @rule != :stepping_back { return @sharing.tied_seats }
  @sharing.shares.count(share => share.is_tied) - @sharing.tied_seats
}

// The committee chooses just that many different lists, all of them tied.
pub spec fn Round.is_decided_by(self, chosen: [Number]) -> Bool {
  shares = @sharing.shares
  0 < chosen.size == @to_choose()
    and (every list in chosen { list <= shares.size and shares[list - 1].is_tied })
    and every i in 0..chosen.size {
      every j in 0..i { chosen[i] != chosen[j] }
    }
}

pub fn Round.accepts(self, chosen: [Number]) -> Bool {
  claim result == @is_decided_by(chosen)

  are_tied = chosen.all(list => @sharing.shares.get(list - 1) is some(share) and share.is_tied)
  are_different = every i in 0..chosen.size {
    every j in 0..i { chosen[i] != chosen[j] }
  }

  0 < chosen.size == @to_choose() and are_tied and are_different
}

pub fn Round.has_open_tie(self) -> Bool { @sharing.tied_seats > 0 and not @accepts(@chosen) }

// The seats of the list at this position, with any that the committee has given it.
pub fn Round.seats(self, list: Size) -> Size {
  claim result == @seats_of(list)

  share = @sharing.shares[list]
  if not share.is_tied or @chosen.is_empty() { return share.seats }
  share.seats + Int(@chosen.has(list + 1) != (@rule == :stepping_back))
}

// The same, for claims to add up.
pub spec fn Round.seats_of(self, list: Int) -> Int {
  share = @sharing.shares.get(list) else return 0
  is_chosen = is_among(@chosen, list)
  wins_tie = if @rule == :stepping_back { @chosen.size > 0 and not is_chosen } else { is_chosen }
  share.seats + Int(share.is_tied and wins_tie)
}
