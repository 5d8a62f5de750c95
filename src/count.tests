import ./samples { counted, election, key }

expect Count.new(election(5, 1)).tally() == Tally { votes: [0, 0, 0], unsettled: 5 }
expect counted("1121xd", 1).tally() == Tally { votes: [3, 1, 0], invalid: 1, unsettled: 1 }

test "a ruling settles a doubtful ballot, and can be corrected" {
  var count = counted("1d", 1)
  expect count.apply(key(2, :committee, :doubtful)) fails :doubt_is_no_ruling
  count.apply(key(2, :committee, :vote(3)))
  expect count.tally() == Tally { votes: [1, 0, 1] }
  count.apply(key(2, :committee, :invalid))
  expect count.tally() == Tally { votes: [1, 0, 0], invalid: 1 }
}

test "an entry has to name a ballot and a list" {
  var count = Count.new(election(2, 1))
  expect count.apply(key(3, :first_pass, :invalid)) fails :no_such_ballot
  expect count.apply(key(2, :first_pass, :vote(4))) fails :no_such_list
}

test "no step can be skipped, or added to a ballot that's settled" {
  var fresh = Count.new(election(1, 1)), agreed = counted("1", 1)
  expect fresh.apply(key(1, each(:second_pass, :recheck, :committee), :invalid)) fails :not_reached
  expect agreed.apply(key(1, each(:recheck, :committee), :invalid)) fails :not_reached
}

test "an entry can't change until the later ones are erased" {
  var count = counted("d", 1)
  count.apply(key(1, :committee, :vote(1)))
  expect count.apply(key(1, :second_pass, :vote(2))) fails :has_later_entry(:committee)
  count.apply(key(1, :committee, none))
  count.apply(key(1, :second_pass, :vote(2)))
  expect count.ballots[0].standing() == :awaits(:recheck)
  expect count.apply(key(1, :first_pass, :vote(2))) fails :has_later_entry(:second_pass)
}
