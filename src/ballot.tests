fn keyed(first: Mark, second: Mark) -> Ballot { Ballot { first_pass: first, second_pass: second } }

test "one pass settles nothing" {
  expect Ballot {}.standing() == :awaits(:first_pass)
  expect Ballot { first_pass: :vote(1) }.standing() == :awaits(:second_pass)
}

test "two passes that agree settle it" {
  mark: Mark = each(:vote(2), :invalid)
  expect keyed(mark, mark).standing() == :settled(mark)
  expect not keyed(mark, mark).has_reached(:recheck)
}

test "a disagreement awaits a recheck, which may side with neither pass" {
  disputed = keyed(:vote(1), each(:vote(2), :invalid, :doubtful))
  expect disputed.standing() == :awaits(:recheck)
  expect disputed.with_entry(:recheck, :vote(3)).standing() == :settled(:vote(3))
  expect disputed.with_entry(:recheck, :doubtful).standing() == :awaits(:committee)
}

test "a doubtful ballot awaits the committee" {
  doubtful = keyed(:doubtful, :doubtful)
  expect doubtful.standing() == :awaits(:committee)
  expect doubtful.latest_step() == :second_pass

  ruled = doubtful.with_entry(:committee, :invalid)
  expect ruled.standing() == :settled(:invalid)
  expect ruled.has_reached(:committee) and ruled.latest_step() == :committee
}

test "a ruling counts only for a ballot that was found doubtful" {
  expect Ballot { ..keyed(:vote(1), :vote(1)), ruling: :vote(2) }.standing() == :settled(:vote(1))

  // One volunteer's doubt is only a disagreement.
  disputed = Ballot { ..keyed(:vote(1), :doubtful), ruling: :vote(2) }
  expect disputed.standing() == :awaits(:recheck)
  expect disputed.with_entry(:recheck, :invalid).standing() == :settled(:invalid)
  expect disputed.with_entry(:recheck, :doubtful).standing() == :settled(:vote(2))
}
