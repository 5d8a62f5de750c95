// Counts for the other tests to start from, and ways to read them back.
import io
import ./ballot { Mark, Number, Step }
import ./candidates { Candidate, Slate }
import ./count { Action, BoxSize, Count, Election, Entry, ListNames, Name, Nomination }
import ./journal { Journal }
import ./model
import ./seats { Divisors, Minimum, Seats, Sharing, Votes, share_seats }

pub const two_lists: ListNames = ["Shop Floor", "Office"]
pub const three_lists: ListNames = ["Shop Floor", "Office", "Drivers"]

pub fn numbered_lists(size: Size) -> ListNames { List.filled_by(size, at => Name("List {at + 1}")) }

pub fn election(box: BoxSize, seats: Seats, lists: ListNames = three_lists) -> Election {
  Election { title: "Harbor Works 2027", box, seats, lists }
}

pub fn key(ballot: Number, step: Step, mark: Mark?) -> Action { :key(Entry { ballot, step, mark }) }

// A digit is a vote, x is invalid, d is doubtful and a dot is no entry.
pub fn mark_of(letter: u8) -> Mark? {
  match letter {
    '.' => none
    'x' => :invalid
    'd' => :doubtful
    digit => :vote(Int(digit - '0'))
  }
}

// The letters for this many votes for each list.
pub fn letters_for(votes: [Int]) -> Text {
  List.filled_by(votes.size, at => "{at + 1}".repeat(votes[at])).join("")
}

// Returns a count in which both passes have agreed on these ballots.
pub fn counted(letters: Str, seats: Seats) -> Count {
  var count = Count.new(election(letters.size, seats))
  for at, letter in letters.bytes {
    count.apply(key(at + 1, :first_pass, mark_of(letter)))
    count.apply(key(at + 1, :second_pass, mark_of(letter)))
  }

  count
}

// Returns a count whose first ballots are doubtful, followed by an invalid one and the votes for
// the three lists.
pub fn with_votes(votes: [Int], seats: Seats, doubtful: Size = 0) -> Count {
  counted("{"d".repeat(doubtful)}x{letters_for(votes)}", seats)
}

// Takes names such as "S1 S2*".
pub fn slate(names: Str) -> Slate {
  names.words().map(word => {
    Candidate { name: Name(Text(word.trim_suffix("*"))), is_marked: word.ends_with("*") }
  })
}

pub fn nominate(list: Number, names: Str) -> Action {
  :set_candidates(Nomination { list, candidates: slate(names) })
}

// The candidates in README.md's worked example.
pub const example_slates: List<Text> = ["S1 S2 S3* S4*", "O1 O2", "D1 D2*"]

// The same as `with_votes`, with those candidates.
pub fn with_people(
  votes: [Int],
  seats: Seats = 3,
  minimum: Minimum = 0,
  doubtful: Size = 0,
) -> Count {
  var count = with_votes(votes, seats, doubtful)
  for at, names in example_slates { count.apply(nominate(at + 1, names)) }
  count.apply(:set_minimum(minimum))
  count
}

type FewMarks = List<Bool> where 1 <= it.size <= 5
type FewSeats = Int where 1 <= it <= 7

// The candidates, seats and minimum of a small election with three lists, for tests to generate.
pub data Terms { marks: [FewMarks; 3], seats: FewSeats, minimum_seed: u8 }

pub fn Terms.minimum(self) -> Minimum { @minimum_seed % (@seats + 1) }

pub fn Terms.count(self, votes: [Int], doubtful: Size = 0) -> Count {
  var count = with_votes(votes, @seats, doubtful)
  for list, marks in @marks {
    names = List.filled_by(marks.size, at => "{list}.{at}{if marks[at] { "*" } else { "" }}")
    count.apply(nominate(list + 1, names.join(" ")))
  }

  count.apply(:set_minimum(@minimum()))
  count
}

pub fn Terms.on_paper(self, votes: [Int], decisions: [List<Int>]) -> model.Paper {
  model.on_paper(votes, @marks.map(marks => copy marks[..]), @seats, @minimum(), decisions)
}

// Shares the seats among lists that never run out of quotients.
pub fn share_freely(votes: [Votes], seats: Seats) -> Sharing {
  share_seats(votes, List.filled(votes.size, Divisors.after(0, seats + 1)), seats)
}

// Starts a count in the folder "count", on the test's disk.
pub fn new_journal(chosen: Election) -> Journal {
  io.make_folders("count")
  journal.create("count", chosen)
}

pub fn reopened() -> Journal { journal.open("count") else panic("the journal is missing") }

// Returns the lines under the record's heading that starts with this title.
pub fn section(record: Str, title: Str) -> List<Text> {
  for block in record.split_text("\n\n") {
    lines = block.lines()
    if lines[0].starts_with(title) and lines.get(1) == "-".repeat(lines[0].size) {
      return lines[2..].map(line => Text(line))
    }
  }

  panic("the record has no such section")
}
