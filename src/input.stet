// Reads the numbers and names that are typed in the form or in a dialog.
import unicode
import ./candidates { Candidate, Slate }
import ./count { BoxSize, ListNames, Name }
import ./names
import ./seats { Minimum, Seats, max_ballots, max_seats }

pub data Mistake { message: Text }

pub fn parse_box(typed: Str) -> BoxSize {
  parse_number(typed, n => BoxSize.of(n), "The box holds 1 to {max_ballots.with_commas()} ballots.")
}

pub fn parse_seats(typed: Str) -> Seats {
  parse_number(typed, n => Seats.of(n), "The council has 1 to {max_seats} seats.")
}

pub fn parse_minimum(typed: Str) -> Minimum {
  parse_number(typed, n => Minimum.of(n), "The minimum is from 0 to the number of seats.")
}

fn parse_number<T>(typed: Str, in_range: fn(Int) -> T?, message: Str) -> T {
  if typed.trim().to_int() is some(number) and in_range(number) is some(value) { return value }
  fail Mistake { message }
}

pub fn parse_candidates(typed: Str) -> Slate {
  // Each line that isn't empty is one candidate, who is marked just when that line has a *.
  claim if succeeds {
    result.map(candidate => candidate.is_marked)
      == typed.lines().filter(line => not unicode.trim(line).is_empty()).map(line => line.has('*'))
  }

  // So the record never shows a * beside someone who isn't marked.
  claim if succeeds {
    every candidate in result { not candidate.name.has('*') }
  }

  var slate = Slate()
  for at, line in typed.lines() {
    if not unicode.trim(line).is_empty() { slate.push(parse_candidate(line, at + 1)) }
  }

  slate
}

fn parse_candidate(line: Str, number: Int) -> Candidate {
  (name, after_star) = line.cut('*')
  if after_star is some(rest) and not rest.chars.all(char => can_follow_a_mark(char)) {
    fail Mistake { message: "The * on line {number} isn't at its end." }
  }

  Candidate { name: parse_name(name), is_marked: after_star is not none }
}

fn can_follow_a_mark(char: Char) -> Bool {
  char == '*' or char.is_space() or unicode.is_default_ignorable(char)
}

pub fn parse_name(typed: Str) -> Name {
  if Name.of(Text(unicode.trim(typed))) is some(name) and names.key(name) != "" { return name }
  fail Mistake { message: "A name can't be blank, or hold a tab or a control code." }
}

pub fn parse_lists(typed: Str) -> ListNames {
  var lists = List<Name>(), seen = Set<Text>()
  for line in typed.lines() {
    if unicode.trim(line).is_empty() { continue }
    name = parse_name(line)
    key = names.key(name)
    if seen.has(key) { fail Mistake { message: "Two lists are called {name}." } }

    seen.add(key)
    lists.push(name)
  }

  ListNames.of(lists) else fail Mistake { message: "Name at least one list." }
}
