import ./model { holdings, small_votes, verdict }
import ./samples { Terms, counted, with_people, with_votes }

fn prospect_of(count: Count) -> Text { prospect(count, count.outcome()) }

expect prospect_of(counted("111112d", 1))
  == "The 1 doubtful ballot can't move a seat. With 4 more votes, Office would tie with Shop Floor for a seat."

expect prospect_of(counted("111112dd", 2))
  == "The 2 doubtful ballots COULD move a seat. With 2 more votes, Office would take a seat from Shop Floor."

// Where two lists are equally at risk, the sentence doesn't choose between them.
expect prospect_of(counted("123d", 3))
  == "The 1 doubtful ballot COULD move a seat. With 1 more vote, Shop Floor would tie with Office and Drivers for a seat."

expect prospect_of(counted("123d", 6))
  == "The 1 doubtful ballot COULD move a seat. With 1 more vote, Shop Floor would take a seat from Office or Drivers."

expect prospect_of(counted("12d", 1))
  == "The 1 doubtful ballot COULD move a seat. As it stands, there's a tie."

expect prospect_of(Count.new(samples.election(9, 1)))
  == "The 9 unsettled ballots COULD move a seat."

expect prospect_of(counted("123", 2))
  == "Shop Floor, Office and Drivers tie for the last 2 seats. The committee has to decide."

expect prospect_of(counted("xx", 2)) == "No ballot is valid, so no seat is given."
expect prospect_of(counted("112", 1)) == "Every ballot is settled."

// Office has nobody left, so no seat is offered to it.
expect prospect_of(with_people([9, 40, 2], doubtful: 1))
  == "The 1 doubtful ballot can't move a seat. With 7 more votes, Drivers would tie with Shop Floor for a seat."

expect prospect_of(with_people([3, 20, 0], 7, doubtful: 1))
  == "The 1 doubtful ballot COULD move a seat. With 1 more vote, Drivers would take a vacant seat."

expect prospect_of(with_people([3, 20, 1], 9, doubtful: 1))
  == "The 1 doubtful ballot can't move a seat."

test "with a minimum, it matters who steps back, and no closest list is named" {
  cant = "The 2 doubtful ballots can't move a seat."
  expect prospect_of(with_people([13, 7, 1], 3, 0, 2)).starts_with("{cant} With")
  expect prospect_of(with_people([13, 7, 1], 3, 1, 2))
    == "The 2 doubtful ballots COULD move a seat."
  expect prospect_of(with_people([12, 8, 1], 3, 1, 2)) == cant
}

expect prospect_of(with_people([3, 20, 0], 7, 3, 1)) == "The 1 doubtful ballot COULD move a seat."

// One vote wins Drivers nothing under rule 1, but it brings in D2 for the minimum.
expect prospect_of(with_people([50, 40, 0], 3, 3, 1)) == "The 1 doubtful ballot COULD move a seat."

test "a minimum that isn't in effect doesn't change the sentence" {
  var count = with_votes([13, 7, 1], 3, 2)
  count.apply(:set_minimum(1))
  expect prospect_of(count) == prospect_of(with_votes([13, 7, 1], 3, 2))
}

test "with candidates and a minimum, the verdict matches trying every ruling" (
  terms: Terms,
  is_one: Bool,
) {
  doubtful = if is_one { 1 } else { 2 }
  for small in small_votes(4) {
    votes = List.filled_by(3, list => [0, 2, 7 + list, 20 + 3 * list, 53 - 6 * list][small[list]])
    now = terms.on_paper(votes, [])
    moves = small_votes(doubtful).any(gains => {
      gains.sum() <= doubtful
        and terms.on_paper(List.filled_by(3, list => votes[list] + gains[list]), []) != now
    })

    sentence = prospect_of(terms.count(votes, doubtful))
    expect (votes, sentence.contains("COULD move"), sentence.contains("can't move"))
      == (votes, moves, not moves)
  }
}

const names: List<Text> = ["Shop Floor", "Office", "Drivers"]

test "the verdict matches trying every ruling" {
  (seats, doubtful) = (each(1..=4), each(1..=3))
  ballots = if doubtful == 1 { "ballot" } else { "ballots" }
  for votes in small_votes(5) {
    expect prospect_of(with_votes(votes, seats, doubtful))
      .starts_with("The {doubtful} doubtful {ballots} {verdict(votes, seats, doubtful)}")
  }
}

// Gives each list one more vote after another, until some list's seats change.
fn model_race(votes: [Int], seats: Int) -> Text {
  now = holdings(votes, seats)
  if now.any(holding => holding.is_tied) { return " As it stands, there's a tie." }
  if votes.sum() == 0 { return "" }

  var more = 0
  loop {
    more += 1
    tries = List.filled_by(3, list => {
      holdings(List.filled_by(3, at => votes[at] + if at == list { more } else { 0 }), seats)
    })

    taker = [0, 1, 2].first_where(list => tries[list][list].won > now[list].won)
    list = taker else [0, 1, 2].first_where(list => tries[list] != now) else continue
    losers = [0, 1, 2].filter(at => tries[list][at].won < now[at].won).map(at => names[at])
    effect = if taker is none {
      "tie with {losers.join(" and ")} for a seat"
    } else {
      "take a seat from {losers.join(" or ")}"
    }

    noun = if more == 1 { "vote" } else { "votes" }
    return " With {more} more {noun}, {names[list]} would {effect}."
  }
}

test "the closest race matches adding votes one by one" {
  seats = each(1..=5)
  for votes in small_votes(6) {
    (_, race) = prospect_of(with_votes(votes, seats, 1)).cut('.')
    expect (votes, race) == (votes, model_race(votes, seats))
  }
}

test "with candidates, the closest list is one that the fewest votes would help" (
  some_terms: Terms,
) {
  terms = Terms { ..some_terms, minimum_seed: 0 }
  for votes in small_votes(3) {
    now = terms.on_paper(votes, [])
    if now.elected is none or votes.sum() == 0 { continue }

    // With 15 votes, even a fifth candidate reaches the highest quotient.
    var openings = List<Text>()
    for more in 1..=15 {
      for list in 0..3 {
        later = List.filled_by(3, at => votes[at] + if at == list { more } else { 0 })
        if terms.on_paper(later, []) == now { continue }
        openings.push("With {more} more {if more == 1 { "vote" } else { "votes" }}, {names[list]}")
      }

      if not openings.is_empty() { break }
    }

    sentence = prospect_of(terms.count(votes, 1))
    expect sentence.contains("With") == not openings.is_empty()
    expect openings.is_empty() or openings.any(opening => sentence.contains(opening))
  }
}
