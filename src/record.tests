import ./samples { counted, key }

test "a final record shows how the result was reached" {
  var count = counted("1111112xd3", 4)
  count.apply(key(10, :second_pass, :vote(2)))
  count.apply(key(10, :recheck, :vote(3)))
  count.apply(key(9, :committee, :vote(2)))
  count.apply(:declare_final(Moment.from_seconds(1_803_924_000)))
  expect text(count) == """
    Count record: Harbor Works 2027
    FINAL, declared 2027-03-01 18:00 UTC

    9 valid + 1 invalid + 0 unsettled = 10 in the box
    Every ballot is settled.

    Seats (4)
    ---------
    List          Votes  Seats
    1 Shop Floor      6      3
    2 Office          2      1
    3 Drivers         1      0

    Tie
    ---
    None.

    Highest quotients
    -----------------
    Seat  List          Division  Exactly
       1  1 Shop Floor  6 / 1     6
       2  1 Shop Floor  6 / 2     3
       3  1 Shop Floor  6 / 3     2
       4  2 Office      2 / 1     2
       -  1 Shop Floor  6 / 4     1 1/2
       -  2 Office      2 / 2     1
       -  3 Drivers     1 / 1     1

    Disagreements between the passes
    --------------------------------
    Ballot  First pass  Second pass  Recheck
        10  3 Drivers   2 Office     3 Drivers

    Doubtful ballots
    ----------------
    Ballot  First pass  Second pass  Recheck  Committee
         9  doubtful    doubtful              2 Office

    """
}

test "until it's declared, a record is provisional" {
  expect text(counted(each("1", "1d"), 1)).lines()[1] == "PROVISIONAL, not a final result"
  expect text(counted("1d", 1)).contains("2  doubtful    doubtful              unsettled")
}

test "a tie is recorded, and so is the committee's decision" {
  var count = counted("12", 1)
  expect text(count).contains("2 Office          1      0  and tied for one more")
  count.apply(:decide_tie([2]))
  decided = text(count)
  expect decided.contains("tie for the last seat.\nThe committee decided for Office.")
  expect decided.contains("1  2 Office      1 / 1     1\n   -  1 Shop Floor  1 / 1     1")
}
