// Counts for the other tests to start from.
import io
import ./ballot { Mark, Number, Step }
import ./count { Action, BoxSize, Count, Election, Entry }
import ./journal { Journal }
import ./seats { Divisors, Seats, Sharing, Votes, share_seats }

pub fn election(box: BoxSize, seats: Seats) -> Election {
  Election { title: "Harbor Works 2027", box, seats, lists: ["Shop Floor", "Office", "Drivers"] }
}

pub fn key(ballot: Number, step: Step, mark: Mark?) -> Action { :key(Entry { ballot, step, mark }) }

// Returns a count in which both passes have agreed on these ballots. A digit is a vote, x is
// invalid and d is doubtful.
pub fn counted(marks: Str, seats: Seats) -> Count {
  var count = Count.new(election(marks.size, seats))
  for at, letter in marks.bytes {
    mark: Mark = match letter {
      'x' => :invalid
      'd' => :doubtful
      else => :vote(Int(letter - '0'))
    }

    count.apply(key(at + 1, :first_pass, mark))
    count.apply(key(at + 1, :second_pass, mark))
  }

  count
}

// Returns a count whose first ballots are doubtful, followed by an invalid one and the votes for
// the three lists.
pub fn with_votes(votes: [Int], seats: Seats, doubtful: Size = 0) -> Count {
  var marks = "{"d".repeat(doubtful)}x"
  for at, count in votes { marks.add("{at + 1}".repeat(count)) }
  counted(marks, seats)
}

// Starts a count in the folder "count", on the test's disk.
pub fn new_journal(chosen: Election) -> Journal {
  io.make_folders("count")
  journal.create("count", chosen)
}

// Shares the seats among lists that never run out of quotients.
pub fn share_freely(votes: [Votes], seats: Seats) -> Sharing {
  share_seats(votes, List.filled(votes.size, Divisors.after(0, seats + 1)), seats)
}
