import codec
import io
import sha256
import system { FakeDisk }
import ./ballot { Mark, Number }
import ./model
import ./record_file
import ./samples {
  Terms, counted, election, key, new_journal, nominate, reopened, with_people, with_votes,
}
import ./seats { Seats, Votes }

with Fs, Disk, FileInfo, FileControl = FakeDisk.new()

// The rows of a section's table, without its heading, split into cells.
fn rows(count: Count, title: Str) -> List<List<Text>> {
  samples.section(findings(count), title)[1..].map(line => {
    line.split_text("  ").map(cell => Text(cell.trim())).filter(cell => cell != "")
  })
}

// The people in a section, who are indented under their lists.
fn names_under(count: Count, title: Str) -> List<Text> {
  samples.section(findings(count), title).filter_map(line => Text(try line.strip_prefix("  ")))
}

test "a final record shows how the result was reached" {
  var count = counted("1111112xd3", 4)
  count.apply(key(10, :second_pass, :vote(2)))
  count.apply(key(10, :recheck, :vote(3)))
  count.apply(key(9, :committee, :vote(2)))
  count.apply(:declare_final(Moment.from_seconds(1_803_924_000)))
  expect findings(count) == """
    Count record: Harbor Works 2027
    FINAL, declared 2027-03-01 18:00 UTC

    9 valid + 1 invalid + 0 unsettled = 10 in the box
    Every ballot is settled.

    Seats (4)
    ---------
    List          Votes  Seats
    1 Shop Floor      6      3
    2 Office          2      1
    3 Drivers         1      0

    Tie
    ---
    None.

    Highest quotients
    -----------------
    Seat  List          Division  Exactly
       1  1 Shop Floor  6 / 1     6
       2  1 Shop Floor  6 / 2     3
       3  1 Shop Floor  6 / 3     2
       4  2 Office      2 / 1     2
       -  1 Shop Floor  6 / 4     1 1/2
       -  2 Office      2 / 2     1
       -  3 Drivers     1 / 1     1

    Disagreements between the passes
    --------------------------------
    Ballot  First pass  Second pass  Recheck
        10  3 Drivers   2 Office     3 Drivers

    Doubtful ballots
    ----------------
    Ballot  First pass  Second pass  Recheck  Committee
         9  doubtful    doubtful              2 Office

    """
}

test "until it's declared, a record is provisional" {
  expect findings(counted(each("1", "1d"), 1)).lines()[1] == "PROVISIONAL, not a final result"
  expect findings(counted("1d", 1)).contains("2  doubtful    doubtful              unsettled")
}

test "a tie is recorded, and so is the committee's decision" {
  var count = counted("12", 1)
  expect findings(count).contains("2 Office          1      0  and tied for one more")
  count.apply(:decide_tie([2]))
  decided = findings(count)
  expect decided.contains("tie for the last seat.\nThe committee decided for Office.")
  expect decided.contains("1  2 Office      1 / 1     1\n   -  1 Shop Floor  1 / 1     1")
}

// Writes the fraction with the smallest denominator that can hold it.
fn model_fraction(votes: Int, divisor: Int) -> Text {
  var below = 1
  while votes * below % divisor != 0 { below += 1 }
  above = votes * below / divisor
  if below == 1 { return "{above}" }
  if above < below { "{above}/{below}" } else { "{above / below} {above % below}/{below}" }
}

const labels: List<Text> = ["1 Shop Floor", "2 Office", "3 Drivers"]

// `winners` are the lists to which the committee has given a tied seat.
fn check_tables(count: Count, votes: [Int], winners: [Number]) {
  holdings = model.holdings(votes, count.election.seats)
  seats = List.filled_by(3, list => holdings[list].won + Int(winners.has(list + 1)))
  expect rows(count, "Seats") == List.filled_by(3, list => {
    var row: List<Text> = [labels[list], "{votes[list]}", "{seats[list]}"]
    if holdings[list].is_tied and winners.is_empty() { row.push("and tied for one more") }
    row
  })

  divisions = model.divisions(votes)
  won = divisions.filter(division => division.divisor <= seats[division.list])
  best_left = divisions.filter(division => division.divisor == seats[division.list] + 1)
  var expected = List<List<Text>>()
  for at, division in won + best_left {
    expected.push([
      if at < won.size { "{at + 1}" } else { "-" },
      labels[division.list],
      "{votes[division.list]} / {division.divisor}",
      model_fraction(votes[division.list], division.divisor),
    ])
  }

  expect rows(count, "Highest quotients") == expected
}

// Checks the tables before any tie is decided, and after each decision that the committee can make.
fn check_count(votes: [Int], seats: Seats) {
  var count = with_votes(votes, seats)
  check_tables(count, votes, [])

  holdings = model.holdings(votes, seats)
  left = seats - holdings.sum(holding => holding.won)
  decisions: List<List<Number>> = [[1], [2], [3], [1, 2], [3, 1], [2, 3]]
  for winners in decisions {
    if winners.size != left or winners.any(list => not holdings[list - 1].is_tied) { continue }
    count.apply(:decide_tie(winners))
    check_tables(count, votes, winners)
  }
}

test "the tables match the model in every small count" {
  seats: Seats = each(1..=6)
  for votes in model.small_votes(6) { check_count(votes, seats) }
}

type SomeVotes = Int where 0 <= it <= 200
type FewSeats = Int where 1 <= it <= 9

test "the tables match the model in larger counts" (votes: [SomeVotes; 3], seats: FewSeats) {
  check_count([votes[0], votes[1], votes[2]], seats)
}

test "a quotient is written exactly, in lowest terms" (votes: Votes, divisor: Seats) {
  expect mixed_number(Quotient { votes, divisor }) == model_fraction(votes, divisor)
}

test "the record names the elected and the stand-ins" {
  expect findings(with_people([10, 7, 4])).contains("""
    Elected
    -------
    1 Shop Floor
      S1
      S2
    2 Office
      O1
    Vacant seats: 0
    A * marks the minority gender.

    Stand-ins
    ---------
    1 Shop Floor
      S3*
      S4*
    2 Office
      O2
    3 Drivers
      D1
      D2*

    Tie
    """)
}

test "the record shows how the minimum was met" {
  expect findings(with_people([10, 7, 4], 3, 1))
    .contains("Stand-ins\n---------\n1 Shop Floor\n  S2\n")
  count = with_people([10, 7, 4], 3, 2)
  expect rows(count, "Seats").map(row => row[2]) == ["2", "0", "1"]
  expect rows(count, "Highest quotients") == rows(with_people([10, 7, 4]), "Highest quotients")
  expect findings(count).contains("""
    Minimum
    -------
    The minority gender's minimum is 2 seats.
    Stepped back  List          Division  Exactly
    S2            1 Shop Floor  10 / 2    5
    O1            2 Office      7 / 1     7
    Came in  List          Division         Exactly
    S3*      1 Shop Floor  own list's seat
    D2*      3 Drivers     4 / 1            4
    Next in line  List          Division  Exactly
    S4*           1 Shop Floor  10 / 3    3 1/3
    The minimum is met.

    Tie
    """)
}

test "the record names the lists that lack candidates, and shares the seats as before" {
  var count = with_votes([3, 20, 2], 4)
  count.apply(:set_minimum(1))
  expect findings(count)
    .contains("No candidates have been entered for Shop Floor, Office and Drivers.")
  count.apply(nominate(1, "S1 S2 S3* S4*"))
  count.apply(nominate(2, "O1 O2"))
  count.apply(:set_minimum(each(0, 1)))
  expect findings(count).contains("No candidates have been entered for Drivers.")
  expect not findings(count).contains("Elected")
  check_tables(count, [3, 20, 2], [])
}

test "a list has no quotient beyond its candidates" {
  table = rows(with_people([3, 20, 2], 4), "Highest quotients")
  expect table.map(row => row[2]) == ["20 / 1", "20 / 2", "3 / 1", "2 / 1", "3 / 2", "2 / 2"]
}

test "a result can be final with a vacant seat, and with the minimum missed" {
  var count = with_people([3, 20, 0], 7, 3, doubtful: 1)
  count.apply(key(1, :committee, :vote(3)))
  for line in ["Vacant seats: 0", "D1            3 Drivers  1 / 1", "The minimum is met."] {
    expect findings(count).contains(line)
  }

  count.apply(key(1, :committee, :invalid))
  count.apply(declaration)
  expect findings(count).contains("Vacant seats: 1")
  expect findings(count).contains("Nobody stepped back.\nThe minimum is missed by 1.")
}

test "while any tie is open, nobody is named and the seats are those of rule 1" {
  var count = with_people([3, 3, 1], 3, 2)
  for list in 1..=3 {
    expect findings(count).count(not_named) == 3 and not findings(count).contains("S3")
    expect findings(count).contains("and tied for one more") == (list == 1)
    expect rows(count, "Seats").map(row => row[2]) == [if list == 1 { "1" } else { "2" }, "1", "0"]
    count.apply(:decide_tie([list]))
  }

  expect names_under(count, "Elected") == ["S1", "S3*", "D2*"]
  count.apply(:decide_tie([1]))
  count.apply(:decide_tie([1]))
  expect names_under(count, "Elected") == ["S3*", "S4*", "O1"]
}

test "each candidate is named once, where the model has them" (
  terms: Terms,
  votes: [SomeVotes; 3],
) {
  count = terms.count([votes[0], votes[1], votes[2]])
  places = terms.on_paper([votes[0], votes[1], votes[2]], []).elected
  var elected = List<Text>(), standing_in = List<Text>()
  for list, slate in count.slates {
    for at, candidate in slate {
      winners = places else continue
      if winners.has((list, at + 1)) {
        elected.push(candidate.label())
      } else {
        standing_in.push(candidate.label())
      }
    }
  }

  expect names_under(count, "Elected") == elected and names_under(count, "Stand-ins") == standing_in
}

pub const journal_file = "count/journal.jsonl"
pub const declaration: count.Action = :declare_final(Moment.from_seconds(1_803_924_000))

pub type Sample = provisional | final | other_final

// Starts a new count in the same folder.
pub fn sample(kind: Sample) -> Journal {
  io.remove(journal_file)
  var started = new_journal(election(1, 1))
  mark: Mark = :vote(if kind == :other_final { 2 } else { 1 })
  started.enter(key(1, :first_pass, mark))
  started.enter(key(1, :second_pass, mark))
  if kind != :provisional { started.enter(declaration) }
  started
}

fn seal_for(bytes: [u8]) -> Text {
  "\nJournal fingerprint (SHA-256)\n{"-".repeat(29)}\n{codec.hex(sha256.sha256(bytes))}\n"
}

test "a final record ends with its journal's fingerprint, and a provisional one has none" {
  expect not text(sample(:provisional)).contains("fingerprint")
  declared = sample(:final)
  expect text(declared) == findings(declared.count) + seal_for(io.read(journal_file))
}

test "the fingerprint is of the bytes up to the declaration's line ending, however they're spelled" {
  _ = sample(:final)
  written = io.read_text(journal_file)
  lines = each(written, written.replace("\n", "\r\n"), written.replace(",", ", "))
  io.save(
    journal_file,
    each(lines, Text(lines.trim_suffix("\n")), lines + `{"key":{"bal`, lines + "\0\0\n"),
  )
  expect text(reopened()).ends_with(seal_for(lines)) and io.read(journal_file).starts_with(lines)
}

test "a window whose journal has been replaced keeps its own fingerprint, and the other's record" {
  window = sample(:final)
  own = io.read(journal_file)
  other = sample(:other_final)
  record_file.save(other)
  expect record_file.save(window) fails record_file.JournalChanged {}
  expect text(window) == findings(window.count) + seal_for(own)
  expect io.read_text(record_file.file) == text(other) and record_file.kept().is_empty()
}

test "a line whose write failed isn't in the fingerprint" {
  var window = sample(:provisional)
  (working, is_removal_failing) = (each(0, 1), each(false, true))
  Fs.failing_changes = if is_removal_failing { [working, 0] } else { [working] }
  expect window.enter(each(declaration, :correct_seats(2))) fails io.Error { .. }
  Fs.failing_changes.clear()

  window.enter(declaration)
  Disk.restart(each(0..4))
  expect text(window).ends_with(seal_for(io.read(journal_file)))
    and text(reopened()) == text(window)
}
