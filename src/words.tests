import ./samples { counted }

fn prospect_of(count: Count) -> Text { prospect(count, count.outcome()) }

expect prospect_of(counted("111112d", 1))
  == "The 1 doubtful ballot can't move a seat. With 4 more votes, Office would tie with Shop Floor for a seat."

expect prospect_of(counted("111112dd", 2))
  == "The 2 doubtful ballots COULD move a seat. With 2 more votes, Office would take a seat from Shop Floor."

expect prospect_of(counted("12d", 1))
  == "The 1 doubtful ballot COULD move a seat. As it stands, there's a tie."

expect prospect_of(Count.new(samples.election(9, 1)))
  == "The 9 unsettled ballots COULD move a seat."

expect prospect_of(counted("123", 2))
  == "Shop Floor, Office and Drivers tie for the last 2 seats. The committee has to decide."

expect prospect_of(counted("xx", 2)) == "No ballot is valid, so no seat is given."
expect prospect_of(counted("112", 1)) == "Every ballot is settled."
