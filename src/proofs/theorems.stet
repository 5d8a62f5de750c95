// The steps that prove `cant_move_is_true`.
part of theorems

proof fn gains_only_unsettled(now: [Ballot], later: [Ballot], list: Int) {
  require later.size == now.size
  require every at, ballot in now {
    ballot.standing() is :awaits(_) or later[at].standing() == ballot.standing()
  }

  claim now.count(ballot => ballot.is_vote_for(list))
    <= later.count(ballot => ballot.is_vote_for(list))
    <= now.count(ballot => ballot.is_vote_for(list))
      + now.count(ballot => ballot.standing() is :awaits(_))
}
