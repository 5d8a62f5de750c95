// Counts for the other tests to start from.
import io
import ./ballot { Mark, Number, Step }
import ./candidates { Candidate, Slate }
import ./count { Action, BoxSize, Count, Election, Entry, Name, Nomination }
import ./journal { Journal }
import ./model
import ./seats { Divisors, Minimum, Seats, Sharing, Votes, share_seats }

pub fn election(box: BoxSize, seats: Seats) -> Election {
  Election { title: "Harbor Works 2027", box, seats, lists: ["Shop Floor", "Office", "Drivers"] }
}

pub fn key(ballot: Number, step: Step, mark: Mark?) -> Action { :key(Entry { ballot, step, mark }) }

// Returns a count in which both passes have agreed on these ballots. A digit is a vote, x is
// invalid and d is doubtful.
pub fn counted(marks: Str, seats: Seats) -> Count {
  var count = Count.new(election(marks.size, seats))
  for at, letter in marks.bytes {
    mark: Mark = match letter {
      'x' => :invalid
      'd' => :doubtful
      else => :vote(Int(letter - '0'))
    }

    count.apply(key(at + 1, :first_pass, mark))
    count.apply(key(at + 1, :second_pass, mark))
  }

  count
}

// Returns a count whose first ballots are doubtful, followed by an invalid one and the votes for
// the three lists.
pub fn with_votes(votes: [Int], seats: Seats, doubtful: Size = 0) -> Count {
  var marks = "{"d".repeat(doubtful)}x"
  for at, count in votes { marks.add("{at + 1}".repeat(count)) }
  counted(marks, seats)
}

// Takes names such as "S1 S2*".
pub fn slate(names: Str) -> Slate {
  names.words().map(word => {
    Candidate { name: Name(Text(word.trim_suffix("*"))), is_marked: word.ends_with("*") }
  })
}

pub fn nominate(list: Number, names: Str) -> Action {
  :set_candidates(Nomination { list, candidates: slate(names) })
}

pub const harbor_slates: List<Text> = ["S1 S2 S3* S4*", "O1 O2", "D1 D2*"]

// The same as `with_votes`, with the candidates in README.md.
pub fn with_people(
  votes: [Int],
  seats: Seats = 3,
  minimum: Minimum = 0,
  doubtful: Size = 0,
) -> Count {
  var count = with_votes(votes, seats, doubtful)
  for at, names in harbor_slates { count.apply(nominate(at + 1, names)) }
  count.apply(:set_minimum(minimum))
  count
}

type FewMarks = List<Bool> where 1 <= it.size <= 5
type FewSeats = Int where 1 <= it <= 7

// The candidates, seats and minimum of a small election with three lists, for tests to generate.
pub data Terms { marks: [FewMarks; 3], seats: FewSeats, minimum_seed: u8 }

pub fn Terms.minimum(self) -> Minimum { @minimum_seed % (@seats + 1) }

pub fn Terms.count(self, votes: [Int], doubtful: Size = 0) -> Count {
  var count = with_votes(votes, @seats, doubtful)
  for list, marks in @marks {
    names = List.filled_by(marks.size, at => "{list}.{at}{if marks[at] { "*" } else { "" }}")
    count.apply(nominate(list + 1, names.join(" ")))
  }

  count.apply(:set_minimum(@minimum()))
  count
}

pub fn Terms.on_paper(self, votes: [Int], decisions: [List<Int>]) -> model.Paper {
  model.on_paper(votes, @marks.map(marks => copy marks[..]), @seats, @minimum(), decisions)
}

// Starts a count in the folder "count", on the test's disk.
pub fn new_journal(chosen: Election) -> Journal {
  io.make_folders("count")
  journal.create("count", chosen)
}

// Shares the seats among lists that never run out of quotients.
pub fn share_freely(votes: [Votes], seats: Seats) -> Sharing {
  share_seats(votes, List.filled(votes.size, Divisors.after(0, seats + 1)), seats)
}
