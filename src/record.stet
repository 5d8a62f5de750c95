// The count record: the result, and how it was reached, as text to print and sign.
import time
import unicode
import ./ballot { Step }
import ./council { Council, Person, are_in_effect }
import ./count { Count, Election, Outcome }
import ./journal { Journal }
import ./ranking { highest_quotients }
import ./round { Round }
import ./seats { Quotient }
import ./words

pub fn text(journal: Journal) -> Text {
  if journal.count.final_at is none { return findings(journal.count) }
  seal = section("Journal fingerprint (SHA-256)", "{journal.fingerprint()}\n")
  "{findings(journal.count)}\n{seal}"
}

fn findings(count: Count) -> Text {
  outcome = count.outcome()
  election = count.election
  status = if count.final_at is some(at) {
    "FINAL, declared {time.format(at)[..16].replace("T", " ")} UTC"
  } else {
    "PROVISIONAL, not a final result"
  }

  balance = words.balance(outcome.tally, election.box)
  summary: List<Text> = [
    "Count record: {election.title}\n{status}\n",
    "{balance}\n{words.prospect(count, outcome)}\n{lacking_candidates(count)}",
    section("Seats ({election.seats})", seats_table(election, outcome)),
  ]

  workings: List<Text> = [
    section("Tie", outcome.council.ties().map(tie => tie_decision(count, tie)).join("")),
    section("Highest quotients", quotients_table(count, outcome)),
    section("Disagreements between the passes", ballots_table(count, :recheck)),
    section("Doubtful ballots", ballots_table(count, :committee)),
  ]

  (summary + people_sections(count, outcome.council) + workings).join("\n")
}

fn section(title: Str, body: Str) -> Text {
  "{title}\n{"-".repeat(title.size)}\n{if body.is_empty() { "None.\n" } else { body }}"
}

fn seats_table(election: Election, outcome: Outcome) -> Text {
  var rows: List<List<Text>> = [["List", "Votes", "Seats"]]
  for list, votes in outcome.tally.votes {
    var row: List<Text> = [words.list_name(election, list), "{votes}", "{outcome.seats(list)}"]
    if outcome.is_tied_for_a_seat(list) { row.push("and tied for one more") }
    rows.push(row)
  }

  unicode.format_table(rows, [:left, :right, :right])
}

fn lacking_candidates(count: Count) -> Text {
  if not count.lacks_candidates() { return "" }
  var names = List<Text>()
  for list, slate in count.slates {
    if slate.is_empty() { names.push(count.election.lists[list]) }
  }

  "No candidates have been entered for {words.series(names)}.\n"
}

const not_named = "Nobody is named while a tie is open.\n"

fn people_sections(count: Count, council: Council) -> List<Text> {
  var sections = List<Text>()
  if council.people is some(people) {
    footer =
      "Vacant seats: {council.winning.sharing.vacant_seats}\nA * marks the minority gender.\n"
    sections.push(section("Elected", roll(count.election, people, is_elected: true) + footer))
    sections.push(section("Stand-ins", roll(count.election, people, is_elected: false)))
  } else if are_in_effect(count.slates) {
    sections = [section("Elected", not_named), section("Stand-ins", not_named)]
  }

  if count.minimum > 0 {
    goal = "The minority gender's minimum is {count.minimum.with_noun("seat", "seats")}.\n"
    sections.push(section("Minimum", goal + minimum_findings(count, council)))
  }

  sections
}

// Each name has a line to itself, so that a long one fits.
fn roll(election: Election, people: [List<Person>], is_elected: Bool) -> Text {
  var lines = ""
  for list, persons in people {
    named = persons.filter(person => person.fate.is_elected == is_elected)
    if not named.is_empty() { lines.add("{words.list_name(election, list)}\n") }
    for person in named { lines.add("  {person.candidate.label()}\n") }
  }

  lines
}

fn minimum_findings(count: Count, council: Council) -> Text {
  if not are_in_effect(count.slates) { return "It takes effect once every list has a candidate.\n" }
  people = council.people else return not_named
  filling = council.filling else panic("people are named only after the last round")

  var moves = table_of("Stepped back", stepped_back(count.election, people, council.winning))
  if moves.is_empty() { moves = "Nobody stepped back.\n" }
  moves.add(table_of("Came in", came_in(count.election, people, filling)))
  moves.add(table_of("Next in line", next_in_line(count.election, people, filling)))
  if council.shortfall() is some(shortfall) and shortfall > 0 {
    "{moves}The minimum is missed by {shortfall}.\n"
  } else {
    "{moves}The minimum is met.\n"
  }
}

type Row = List<Text>

fn table_of(heading: Str, rows: [Row]) -> Text {
  if rows.is_empty() { return "" }
  headings: List<Row> = [[heading, "List", "Division", "Exactly"]]
  unicode.format_table(headings + rows, [])
}

fn person_row(election: Election, list: Size, person: Person, quotient: Quotient?) -> Row {
  who: Row = [person.candidate.label(), words.list_name(election, list)]
  deciding = quotient else return who + [Text("own list's seat")]
  who + [words.division(deciding), mixed_number(deciding)]
}

fn stepped_back(election: Election, people: [List<Person>], winning: Round) -> List<Row> {
  var rows = List<Row>()
  for list, share in winning.sharing.shares {
    for at, person in people[list] {
      if person.fate != :stepped_back { continue }
      rows.push(person_row(election, list, person, share.quotient(at)))
    }
  }

  rows
}

// A list's first newcomers take its own freed seats, and the others are elected by a quotient.
fn came_in(election: Election, people: [List<Person>], filling: Round) -> List<Row> {
  var rows = List<Row>()
  for list, share in filling.sharing.shares {
    newcomers = people[list].filter(person => person.fate == :came_in)
    own = newcomers.size - filling.seats(list)
    for at, person in newcomers {
      quotient: Quotient? = if at < own { none } else { share.quotient(at - own) }
      rows.push(person_row(election, list, person, quotient))
    }
  }

  rows
}

// Where a freed seat went by the quotients, each list's best that didn't get one.
fn next_in_line(election: Election, people: [List<Person>], filling: Round) -> List<Row> {
  var rows = List<Row>()
  if every list in 0..people.size { filling.seats(list) == 0 } { return rows }
  for list, share in filling.sharing.shares {
    if share.votes == 0 { continue }
    next = people[list].first_where(person => person.candidate.is_marked and person.fate == :lost)
      else continue
    rows.push(person_row(election, list, next, share.quotient(filling.seats(list))))
  }

  rows
}

fn tie_decision(count: Count, tie: Round) -> Text {
  chosen = words.series(tie.chosen.map(list => Text(count.election.lists[list - 1])))
  decision: Text = if tie.has_open_tie() {
    "It hasn't been decided."
  } else if tie.rule == :stepping_back {
    "The committee chose {chosen} to step back."
  } else {
    "The committee decided for {chosen}."
  }

  "{words.tie(count, tie)}\n{decision}\n"
}

// Anyone can check the result by hand from this.
fn quotients_table(count: Count, outcome: Outcome) -> Text {
  proved require count.has_outcome(outcome)

  places = highest_quotients(count, outcome)
  if places.is_empty() { return "" }

  var rows: List<List<Text>> = [["Seat", "List", "Division", "Exactly"]]
  for at, place in places {
    rows.push([
      if place.is_seat { "{at + 1}" } else { "-" },
      words.list_name(count.election, place.list),
      words.division(place.quotient),
      mixed_number(place.quotient),
    ])
  }

  unicode.format_table(rows, [:right])
}

fn mixed_number(quotient: Quotient) -> Text {
  whole = quotient.votes / quotient.divisor
  rest = quotient.votes % quotient.divisor
  if rest == 0 { return "{whole}" }
  common = rest.gcd(quotient.divisor)
  fraction = "{rest / common}/{quotient.divisor / common}"
  if whole == 0 { fraction } else { "{whole} {fraction}" }
}

// Lists the ballots that have reached this step, with their entries up to it.
fn ballots_table(count: Count, last: Step) -> Text {
  steps = Step.all[..=Int(last)]
  var rows: List<List<Text>> = [[Text("Ballot")] + steps.map(step => Text(words.step_title(step)))]
  for at, ballot in count.ballots {
    if not ballot.has_reached(last) { continue }
    var row: List<Text> = ["{at + 1}"]
    for step in steps {
      is_awaited = ballot.standing() == :awaits(step)
      row.push(
        if is_awaited { "unsettled" } else { words.mark_name(count.election, ballot.entry(step)) }
      )
    }

    rows.push(row)
  }

  if rows.size == 1 { "" } else { unicode.format_table(rows, [:right]) }
}
