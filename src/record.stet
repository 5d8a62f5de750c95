// The count record: the result, and how it was reached, as text to print and sign.
import io
import time
import unicode
import ./ballot { Step }
import ./count { Count, Election, Outcome }
import ./seats { Quotient }
import ./words

pub const file_name = "record.txt"

pub fn save(folder: Path, count: Count) { io.save("{folder}/{file_name}", text(count)) }

pub fn text(count: Count) -> Text {
  outcome = count.outcome()
  election = count.election
  status = if count.final_at is some(at) {
    "FINAL, declared {time.format(at)[..16].replace("T", " ")} UTC"
  } else {
    "PROVISIONAL, not a final result"
  }

  sections: List<Text> = [
    "Count record: {election.title}\n{status}\n",
    "{words.balance(outcome.tally, election.box)}\n{words.prospect(count, outcome)}\n",
    section("Seats ({election.seats})", seats_table(election, outcome)),
    section("Tie", tie_decision(election, outcome)),
    section("Highest quotients", quotients_table(election, outcome)),
    section("Disagreements between the passes", ballots_table(count, :recheck)),
    section("Doubtful ballots", ballots_table(count, :committee)),
  ]
  sections.join("\n")
}

fn section(title: Str, body: Str) -> Text {
  "{title}\n{"-".repeat(title.size)}\n{if body.is_empty() { "None.\n" } else { body }}"
}

fn seats_table(election: Election, outcome: Outcome) -> Text {
  var rows: List<List<Text>> = [["List", "Votes", "Seats"]]
  for list, share in outcome.sharing.shares {
    var row: List<Text> = [
      words.list_name(election, list),
      "{share.votes}",
      "{outcome.seats(list)}",
    ]
    if share.is_tied and outcome.has_open_tie() { row.push("and tied for one more") }
    rows.push(row)
  }

  unicode.format_table(rows, [:left, :right, :right])
}

fn tie_decision(election: Election, outcome: Outcome) -> Text {
  if outcome.sharing.tied_seats == 0 { return "" }
  winners = outcome.tie_winners.map(list => Text(election.lists[list - 1]))
  decision: Text = if outcome.has_open_tie() {
    "It hasn't been decided."
  } else {
    "The committee decided for {words.series(winners)}."
  }

  "{words.tie(election, outcome)}\n{decision}\n"
}

data Place { list: Size, quotient: Quotient, is_seat: Bool }

// Lists each quotient that won a seat, and each list's best that didn't, so that anyone can check
// the result by hand.
fn quotients_table(election: Election, outcome: Outcome) -> Text {
  var places = List<Place>()
  for list, share in outcome.sharing.shares {
    if share.votes == 0 { continue }
    for divisor in 1..=outcome.seats(list) + 1 {
      quotient = Quotient { votes: share.votes, divisor }
      places.push(Place { list, quotient, is_seat: divisor <= outcome.seats(list) })
    }
  }

  if places.is_empty() { return "" }
  places.sort_by(place => not place.is_seat)
  places.sort_with((a, b) => a.quotient.beats(b.quotient))

  var rows: List<List<Text>> = [["Seat", "List", "Division", "Exactly"]]
  for at, place in places {
    rows.push([
      if place.is_seat { "{at + 1}" } else { "-" },
      words.list_name(election, place.list),
      "{place.quotient.votes} / {place.quotient.divisor}",
      mixed_number(place.quotient),
    ])
  }

  unicode.format_table(rows, [:right])
}

fn mixed_number(quotient: Quotient) -> Text {
  whole = quotient.votes / quotient.divisor
  rest = quotient.votes % quotient.divisor
  if rest == 0 { return "{whole}" }
  common = rest.gcd(quotient.divisor)
  fraction = "{rest / common}/{quotient.divisor / common}"
  if whole == 0 { fraction } else { "{whole} {fraction}" }
}

// Lists the ballots that have reached this step, with their entries up to it.
fn ballots_table(count: Count, last: Step) -> Text {
  steps = Step.all[..=Int(last)]
  var rows: List<List<Text>> = [[Text("Ballot")] + steps.map(step => Text(words.step_title(step)))]
  for at, ballot in count.ballots {
    if not ballot.has_reached(last) { continue }
    var row: List<Text> = ["{at + 1}"]
    for step in steps {
      is_awaited = ballot.standing() == :awaits(step)
      row.push(
        if is_awaited { "unsettled" } else { words.mark_name(count.election, ballot.entry(step)) }
      )
    }

    rows.push(row)
  }

  if rows.size == 1 { "" } else { unicode.format_table(rows, [:right]) }
}
