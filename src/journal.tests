import sim
import system { FakeDisk, FakeLog }
import ./samples { election, key, nominate, numbered_lists, reopened }

with Fs, Disk, FileInfo, FileControl = FakeDisk.new()

const file = "count/journal.jsonl"

fn started() -> Journal {
  io.make_folders("count")
  var journal = create("count", election(9, 1))
  journal.enter(key(1, :first_pass, :vote(2)))
  journal
}

test "a count reads back, from a file that a person can read" {
  expect open("count") is none
  journal = started()
  expect reopened().count == journal.count
  expect io.read_text(file).lines()[1]
    == `{"key":{"ballot":1,"step":"first_pass","mark":{"vote":2}}}`
}

test "a new count never replaces one" {
  _ = started()
  expect create("count", election(3, 1)) fails io.Error { reason: :exists, .. }
}

test "an action that's refused or can't be saved isn't counted" {
  var journal = started()
  expect journal.enter(key(2, :recheck, :invalid)) fails count.Refusal.not_reached
  Fs.free_bytes = 0
  expect journal.enter(key(2, :first_pass, :invalid)) fails io.Error { reason: :full, .. }
  expect journal.count.ballots[1].first_pass is none

  Fs.free_bytes = 1_000_000
  journal.enter(key(3, :first_pass, :doubtful))
  expect reopened().count == journal.count
}

test "an action whose sync fails doesn't turn up later" {
  var journal = started()
  Fs.failing_syncs = 1
  expect journal.enter(key(2, :first_pass, :invalid)) fails io.Error { .. }
  if each(false, true) { journal.enter(key(3, :first_pass, :doubtful)) }
  expect journal.count.ballots[1].first_pass is none and reopened().count == journal.count
}

test "each kind of action survives a power cut just after it's accepted" {
  var journal = started()
  actions: List<Action> = [
    key(1, :second_pass, :invalid),
    key(1, :recheck, :doubtful),
    key(1, :committee, :vote(3)),
    key(1, :committee, none),
    key(1, :committee, :vote(1)),
    :correct_box(2),
    key(2, :first_pass, :vote(2)),
    key(2, :second_pass, :vote(2)),
    :correct_seats(3),
    nominate(1, "S1* S2"),
    nominate(2, "O1 O2"),
    nominate(3, "D1"),
    :set_minimum(1),
    :decide_tie([2]),
    :declare_final(Clock.now()),
  ]
  for action in actions[..each(1..=actions.size)] { journal.enter(action) }

  Disk.restart(each(0..4))
  expect reopened().count == journal.count
}

test "a last line that was cut short is dropped" {
  journal = started()
  tail = each(`{"key":{"bal`, "\0\0\0\0}}\n")
  Fs.files[file].extend(tail)
  var again = reopened()
  expect again.was_torn and again.count == journal.count
  expect reopened().was_torn

  again.enter(key(2, :first_pass, :invalid))
  expect not reopened().was_torn and reopened().count == again.count
}

test "a last line that lacks only its ending counts, and the next one starts afresh" {
  journal = started()
  _ = Fs.files[file].pop()
  var again = reopened()
  expect not again.was_torn and again.count == journal.count

  again.enter(key(2, :first_pass, :invalid))
  expect reopened().count == again.count
}

test "a power cut while a torn line is being replaced loses nothing" {
  _ = started()
  tail = each(`{"key":{"ballot":2,"step":"first_pa`, "{"\0".repeat(40)}invalid\"}}\n")
  Fs.files[file].extend(tail)
  var journal = reopened()
  Disk.power_loss_after = each(0..5)
  is_accepted = {
    journal.enter(:correct_seats(2))
    true
  } catch _ {
    false
  }

  Disk.restart(each(0..40))
  count = reopened().count
  expect count.ballots == journal.count.ballots and (count.election.seats == 2 or not is_accepted)
}

test "a power cut in the write after a failed one leaves a count that opens" {
  var journal = started()
  (working, is_removal_failing) = (each(0, 1), each(false, true))
  Fs.failing_changes = if is_removal_failing { [working, 0] } else { [working] }
  expect journal.enter(key(3, :first_pass, :invalid)) fails io.Error { .. }
  Fs.failing_changes.clear()

  Disk.power_loss_after = each(0..5)
  journal.enter(:correct_seats(2)) catch _ {}  // Its line is the shorter.
  Disk.restart(each(0..40))
  expect reopened().count.ballots[0] == journal.count.ballots[0]
}

test "a line that's damaged or breaks a rule is reported, and left alone" {
  _ = started()
  tail = each("oops\n\{}\n", `{"declare_final":"2027-03-01T18:00:00Z"}`)
  Fs.files[file].extend(tail)
  before = io.read(file)
  expect open("count") fails Damaged { line_number: 3 }
  expect io.read(file) == before
}

test "a damaged end isn't taken for a line that was cut short" {
  _ = started()
  tail = each(`{"declare_final":"2027-03-01T18:00:00Z"]` + "\n", "\0".repeat(4096))
  Fs.files[file].extend(tail)
  before = io.read(file)
  expect open("count") fails Damaged { line_number: 3 }
  expect io.read(file) == before
}

test "whatever stretch is overwritten, only a last line with a crash's marks is ever dropped" {
  var journal = started()
  journal.enter(key(2, :first_pass, :invalid))
  (earlier, last_line) = (copy journal.count, journal.contents.size)
  journal.enter(key(3, :first_pass, :doubtful))
  whole = copy journal.contents

  (filler, size) = (each(u8(0), '?'), each(1, 2, 30, 70, 4096))
  for start in 0..whole.size {
    end = min(start + size, whole.size)
    damaged = concat([whole[..start], List.filled(end - start, filler), whole[end..]])
    Fs.files[file] = damaged
    again = reopened() catch Damaged(_) {
      expect io.read(file) == damaged
      continue
    }

    // A name with a question mark in it is still a name.
    if again.count.election != journal.count.election { continue }
    expect start >= last_line and (filler == 0 or end == whole.size)
    expect again.was_torn and again.count == earlier
  }
}

test "wherever a crash tears any kind of line, the count opens" {
  lists = numbered_lists(each(3, 120))
  io.make_folders("count")
  journal = create("count", election(9, 1, lists))
  action: Action = each(
    key(999_999, :second_pass, :vote(lists.size)),
    key(999_999, :second_pass, :doubtful),
    :correct_box(999_999),
    :correct_seats(999),
    :decide_tie(List.filled_by(lists.size - 1, at => at + 2)),
    :declare_final(Clock.now()),
  )

  line = concat([json.encode(action), "\n"])
  for at in 1..line.size - 1 {
    zeros = List.filled(line.size, u8(0))
    tails = [copy line[..at], concat([line[..at], zeros[at..]]), concat([zeros[..at], line[at..]])]
    for tail in tails {
      Fs.files[file] = concat([journal.contents, tail])
      again = reopened()
      expect again.was_torn and again.count == journal.count
    }
  }
}

fn long_list() -> Action { nominate(2, List.filled_by(40, at => "Zoë{at}").join(" ")) }

test "wherever a crash tears a long list of candidates, the count opens without it" {
  var journal = started()
  earlier = copy journal.count
  journal.enter(long_list())
  whole = copy journal.contents
  start = whole.size - json.encode(long_list()).size - 1
  filler: List<u8> = each([0], [0xff, '\n', 'x'])
  noise = List.filled_by(whole.size, at => filler[(at - start).floor_mod(filler.size)])
  for at in start + 1..whole.size - 3 by 7 {
    tails = [
      copy whole[start..at],
      copy noise[start..at],
      concat([whole[start..at], noise[at..]]),
      concat([noise[start..at], whole[at..]]),
    ]
    for tail in tails {
      Fs.files[file] = concat([whole[..start], tail])
      again = reopened()
      expect again.was_torn and again.count == earlier
    }
  }

  var mended = reopened()
  mended.enter(each(long_list(), key(2, :first_pass, :invalid)))
  expect not reopened().was_torn and reopened().count == mended.count
}

test "an announcement changes nothing, wherever it stands and whatever its size" {
  journal = started()
  line = each(`{"announce_line":0}`, ` { "announce_line": 7 }`, "\u{feff}" + `{"announce_line":7}`)
  next = each("", `{"set_minimum":0}`)
  Fs.files[file].extend("{line}\n{line}\n{next}")
  expect not reopened().was_torn and reopened().count == journal.count
}

test "an announcement that isn't just a size is damage" {
  _ = started()
  line = each(
    `{"announce_line":-1}`,
    `{"announce_line":"7"}`,
    `"announce_line"`,
    `{"announce_line":7,"set_minimum":0}`,
    `{"set_minimum":0,"announce_line":7}`,
  )
  Fs.files[file].extend("{line}\n")
  expect open("count") fails Damaged { line_number: 3 }
}

test "an announcement makes room for a tear only in the next line" {
  _ = started()
  Fs.files[file].extend(`{"announce_line":500}` + "\n" + `{"set_minimum":0}` + "\n")
  Fs.files[file].grow_by(400, 0)
  expect open("count") fails Damaged { line_number: 5 }
}

test "zeros that run from a list of candidates over a later entry aren't taken for a tear" {
  var journal = started()
  start = journal.contents.size
  journal.enter(long_list())
  end = journal.contents.size
  journal.enter(:set_minimum(1))
  for at in start..end by 5 {
    Fs.files[file] =
      concat([journal.contents[..at], List.filled(journal.contents.size - at, u8(0))])
    expect open("count") fails Damaged { .. }
  }
}

test "a power cut while candidates are saved leaves all of them or none" {
  var journal = started(), later = copy journal.count
  later.apply(long_list())
  Disk.power_loss_after = each(0..10)
  journal.enter(long_list()) catch _ {}
  Disk.restart(each(0..40))
  expect reopened().count == journal.count or reopened().count == later
}

test "a journal that's replaced during the count isn't written to" {
  var journal = started()
  io.save(file, "something else\n")
  expect journal.enter(key(2, :first_pass, :invalid)) fails io.Error { reason: :changed, .. }
  expect io.read_text(file) == "something else\n"
}

test "a later copy that's put back during the count keeps its entries" {
  var journal = started(), elsewhere = reopened()
  elsewhere.enter(key(2, :first_pass, :vote(3)))
  expect journal.enter(key(2, :first_pass, :invalid)) fails io.Error { reason: :changed, .. }
  expect reopened().count == elsewhere.count
}

type Window = one | other
type Faults = Int where 0 <= it <= 3

// With `faults`, that many changes to the disk fail in a row, once `working` have been made.
type Move = enter(Window) | stumble(Window, working: Faults, faults: Faults) | reopen(Window)
type Moves = List<Move> where it.size <= 9

// The folder's lock doesn't keep out a file that's copied in, or another machine.
test "whoever else adds to the journal, nothing that was accepted is lost" (moves: Moves) {
  _ = started()
  var windows = [reopened(), reopened()], accepted = List<Size>(), is_current = [true, true]
  for at, move in moves {
    if move is :reopen(window) {
      windows[Int(window)] = reopened()
      is_current = [window == :one, window == :other]
      continue
    }

    :enter(window) | :stumble(window, _, _) = move else continue
    if move is :stumble(_, working, faults) {
      Fs.failing_changes = List.filled_by(faults, fault => if fault == 0 { working } else { 0 })
    }

    is_accepted = {
      windows[Int(window)].enter(key(at + 1, :first_pass, :invalid))
      accepted.push(at)
      true
    } catch _ {
      false
    }

    // A window that has had the file to itself can always go on, even after a failure.
    if move is :enter(_) and is_current[Int(window)] { expect is_accepted }
    is_current[1 - Int(window)] = false
    Fs.failing_changes.clear()
  }

  ballots = reopened().count.ballots
  expect accepted.all(at => ballots[at].first_pass == :invalid)
}

test "what was accepted survives a failing disk and a power cut" with Log = FakeLog.new() {
  _ = started()
  simulate(() => sim.with_crashes(() => {
    var journal = reopened() catch _ { return }
    for number in 2..=4 {
      if journal.count.ballots[number - 1].first_pass is not none { continue }
      journal.enter(key(number, :first_pass, :invalid)) catch _ { continue }
      Log.line("accepted {number}")
    }
  }))

  Disk.restart(Sim.below(9))
  ballots = reopened().count.ballots
  expect ballots[0].first_pass == :vote(2)
  for number in 2..=4 {
    if Log.lines.has("accepted {number}") { expect ballots[number - 1].first_pass == :invalid }
  }
}

test "a power cut in the middle of a write loses nothing that came before" {
  var journal = started()
  Disk.power_loss_after = each(0..4)
  journal.enter(key(2, :first_pass, :invalid)) catch _ {}
  Disk.restart(each(0..10))

  ballots = reopened().count.ballots
  expect ballots[0] == journal.count.ballots[0]
  expect journal.count.ballots[1].first_pass is none or ballots[1].first_pass == :invalid
}
