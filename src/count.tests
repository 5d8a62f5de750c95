import ./samples { counted, election, key, nominate, slate, with_people }

fn Count.tally(self) -> Tally { @outcome().tally }

expect Count.new(election(5, 1)).tally() == Tally { votes: [0, 0, 0], unsettled: 5 }
expect counted("1121xd", 1).tally() == Tally { votes: [3, 1, 0], invalid: 1, unsettled: 1 }

test "a ruling settles a doubtful ballot, and can be corrected" {
  var count = counted("1d", 1)
  expect count.apply(key(2, :committee, :doubtful)) fails :doubt_is_no_ruling
  count.apply(key(2, :committee, :vote(3)))
  expect count.tally() == Tally { votes: [1, 0, 1] }
  count.apply(key(2, :committee, :invalid))
  expect count.tally() == Tally { votes: [1, 0, 0], invalid: 1 }
}

test "an entry has to name a ballot and a list" {
  var count = Count.new(election(2, 1))
  expect count.apply(key(3, :first_pass, :invalid)) fails :no_such_ballot
  expect count.apply(key(2, :first_pass, :vote(4))) fails :no_such_list
}

test "no step can be skipped, or added to a ballot that's settled" {
  var fresh = Count.new(election(1, 1)), agreed = counted("1", 1)
  expect fresh.apply(key(1, each(:second_pass, :recheck, :committee), :invalid)) fails :not_reached
  expect agreed.apply(key(1, each(:recheck, :committee), :invalid)) fails :not_reached
}

test "an entry can't change until the later ones are erased" {
  var count = counted("d", 1)
  count.apply(key(1, :committee, :vote(1)))
  expect count.apply(key(1, :second_pass, :vote(2))) fails :has_later_entry(:committee)
  count.apply(key(1, :committee, none))
  count.apply(key(1, :second_pass, :vote(2)))
  expect count.ballots[0].standing() == :awaits(:recheck)
  expect count.apply(key(1, :first_pass, :vote(2))) fails :has_later_entry(:second_pass)
}

const declare: Action = :declare_final(Moment.epoch())

test "a result isn't final while a ballot is unsettled, even one that can't move a seat" {
  var count = counted("11111d", 1)
  expect count.apply(declare) fails :ballots_unsettled
  count.apply(key(6, :committee, :invalid))
  count.apply(declare)
  expect count.apply(key(6, :committee, none)) fails :already_final
}

test "the committee gives the tied seats to as many of the tied lists" {
  var count = counted("123", 2)
  expect count.apply(declare) fails :tie_undecided
  wrong: List<Number> = each([], [1], [1, 1], [1, 4], [1, 2, 3])
  expect count.apply(:decide_tie(wrong)) fails :wrong_winners

  count.apply(:decide_tie([3, 1]))
  expect [0, 1, 2].map(list => count.outcome().seats(list)) == [1, 0, 1]
  count.apply(declare)
}

test "tied seats come on top of those that were won outright" {
  var count = counted("11112233", 3)
  expect [0, 1, 2].map(list => count.outcome().seats(list)) == [1, 0, 0]
  count.apply(:decide_tie([1, 3]))
  expect [0, 1, 2].map(list => count.outcome().seats(list)) == [2, 0, 1]
}

test "a tie can't be decided early, when there's none, or for a list that isn't in it" {
  var early = counted("12d", 1), clear = counted("112", 1), tied = counted("11223", 1)
  expect early.apply(:decide_tie([1])) fails :ballots_unsettled
  expect clear.apply(:decide_tie([2])) fails :no_tie
  expect tied.apply(:decide_tie([3])) fails :wrong_winners
}

test "changing a ballot withdraws the decision on a tie" {
  var count = counted("12d", 1)
  count.apply(key(3, :committee, :invalid))
  count.apply(:decide_tie([1]))
  count.apply(key(3, :committee, :vote(3)))
  expect count.outcome().has_open_tie()
}

test "a count with no valid ballot can be final, and gives no seats" {
  var count = counted("xx", 3)
  count.apply(declare)
  expect count.outcome().council.winning.sharing.shares.all(share => share.seats == 0)
}

test "the box can be corrected, but not so that it drops an entry" {
  var count = counted("12", 1)
  count.apply(:decide_tie([1]))
  count.apply(:correct_box(4))
  expect count.tally().unsettled == 2
  expect count.apply(:correct_box(1)) fails :would_drop_entries
  count.apply(:correct_box(2))
  expect count == counted("12", 1)
}

test "the seats can be corrected" {
  var count = counted("12", 1)
  count.apply(:decide_tie([1]))
  count.apply(:correct_seats(3))
  expect count == counted("12", 3)
}

test "nobody can stand twice, whatever the case, the mark or the way an accent is typed" {
  var count = with_people([1, 1, 1])
  names = each("O1 O2 s3", "O1 D1*", "O1 o1*", "*S1", "Ren\u{e9} RENE\u{301}")
  expect count.apply(nominate(2, names)) fails :repeated_name(_)
  expect count.apply(nominate(4, "X")) fails :no_such_list
  expect count == with_people([1, 1, 1])

  count.apply(nominate(2, "O2* o1 Rene René"))
  expect count.slates == [slate("S1 S2 S3* S4*"), slate("O2* o1 Rene René"), slate("D1 D2*")]
}

test "the minimum is never above the seats" {
  var count = each(with_people([10, 7, 4]), counted("1", 3))
  count.apply(:set_minimum(3))
  expect count.apply(each(:set_minimum(4), :correct_seats(2))) fails :minimum_above_seats
}

test "candidates and the minimum withdraw a decision, and are refused once final" {
  correction = each(nominate(1, "S1"), :set_minimum(0))
  var count = with_people([1, 1, 0], 1)
  count.apply(:decide_tie([1]))
  count.apply(correction)
  expect count.apply(declare) fails :tie_undecided

  count.apply(:decide_tie([1]))
  count.apply(declare)
  expect count.apply(correction) fails :already_final
}

test "a result isn't final with only some lists' candidates, or a minimum and none" {
  var count = counted("112", 1)
  (begin, undo) = each((nominate(1, "S1"), nominate(1, "")), (:set_minimum(1), :set_minimum(0)))
  count.apply(begin)
  expect count.apply(declare) fails :candidates_lacking
  count.apply(undo)
  count.apply(declare)
}
