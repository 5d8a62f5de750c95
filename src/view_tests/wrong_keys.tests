// Keys that are pressed by mistake, which mustn't land on a ballot or end the program.
import system { FakeDisk }
import extra/tui
import ../keys { backspace, ctrl_z, delete, escape, right, shift_tab }
import ../samples { election, numbered_lists, two_lists }
import ./desk { Desk, all_events }

with Fs, Disk, FileInfo, FileControl = FakeDisk.new()

// The keys that README.md gives for the middle of a pile of three lists, and the terminal's own.
fn has_a_use(event: tui.Event) -> Bool {
  match event {
    :key(:char(char), :plain) => "123xXdDgq".chars.has(char)
    :key(:char('c' | 'l'), :ctrl) => true
    :key(key, :plain) => key is not :enter | :tab | :insert | :function(_)
    else => false
  }
}

// In a box of two, these reach a ballot of each step.
const to_a_ballot: List<Text> = ["1", "1d\r2", "1d\r2d\r", "1d\r2d\r1\r"]
const to_the_end_of_a_pile = "1d\r2d"
const to_the_result = "1d\r2d\r1\r1\r"

test "after a wrong key, nothing counts until Esc" {
  var desk = Desk.new(election(5, 1))
  wrong = each("7", "z", " ")
  expect desk.press("1{wrong}2\r2q{backspace}{delete}").contains("ballot 2.")
  expect desk.app.journal.count.awaiting(:first_pass) == 4 and not desk.session.has_quit()
  expect desk.press("{escape}3").contains("2  3 Drivers")
}

test "Ctrl-Z in a pile is a wrong key" {
  var desk = Desk.new(election(5, 2))
  expect desk.press("11{ctrl_z}22").contains("carry on from ballot 3.")
  expect desk.app.journal.count.awaiting(:first_pass) == 3
}

test "F2 in place of 2 doesn't shift the later ballots" {
  var desk = Desk.new(election(5, 1))
  expect desk.press("1\x1bOQ3").contains("carry on from ballot 2.")
  expect desk.app.journal.count.ballots[1].first_pass is none
}

test "with twelve lists, 1 and 2 with Enter after each aren't a vote for list 12" {
  var desk = Desk.new(election(5, 1, numbered_lists(12)))
  expect desk.press("1\r2\r").contains("carry on from ballot 1.")
  _ = desk.press("{escape}01")
  expect desk.app.journal.count.ballots[0].first_pass == :vote(1)
}

test "a slip onto Tab doesn't settle another ballot" {
  var desk = Desk.new(election(6, 2, two_lists))
  expect desk.press("111222\r1x1{each("\t", shift_tab)}2").contains("That key has no use here.")
  expect desk.press(escape).contains("Ballot 4  (4 of 6)") and desk.app.step() == :second_pass

  recheck = desk.press(right)
  expect recheck.contains("Ballot 2  (1 of 1)") and recheck.contains("2  _")
  expect recheck.contains("2 valid + 0 invalid + 4 unsettled = 6 in the box")
}

test "every key that has no use stops the keying, and no other does" {
  for event in all_events(each(tui.Mods.all)) {
    var desk = Desk.new(election(5, 1), "1")
    before = copy desk.app.journal.count
    desk.session.send_event(event)
    is_stopped = desk.frame().text().contains("carry on from ballot 2.")
    expect (event, is_stopped) == (event, not has_a_use(event))
    if is_stopped { expect desk.app.journal.count == before }
  }
}

test "on a ballot, q asks first" {
  var desk = Desk.new(election(6, 2, two_lists))
  asking = desk.press("12q21x")
  expect not desk.session.has_quit() and asking.contains("Quit?")
  expect desk.press(escape).contains("Ballot 3  (3 of 6)")
  expect desk.app.journal.count.awaiting(:first_pass) == 4
  _ = desk.press("qy")
  expect desk.session.has_quit()
}

test "q drops a half-typed list number" {
  var desk = Desk.new(election(5, 1, numbered_lists(12)), "1q{escape}02")
  expect desk.app.journal.count.ballots[0].first_pass == :vote(2)
}

test "while it asks about quitting, only y, Esc and Ctrl-C do anything" {
  keys = each(to_a_ballot)
  for event in all_events(each(tui.Mods.plain, :shift, :ctrl)) {
    var desk = Desk.new(election(2, 1))
    keying = desk.press(keys)
    before = copy desk.app.journal.count
    asking = desk.press("q")
    desk.session.send_event(event)
    shown = desk.frame().text()

    quits = event is :key(:char('y'), :plain) | :key(:char('c'), :ctrl)
    expect (event, desk.session.has_quit()) == (event, quits) and desk.app.journal.count == before
    if not quits {
      expect shown == if event == :key(:escape, :plain) { keying } else { asking }
    }
  }
}

test "wherever it's pressed, one key changes the step or quits only if it's meant to" {
  keys = each(to_a_ballot + [Text(to_the_end_of_a_pile), Text(to_the_result)])
  for event in all_events(each(tui.Mods.plain, :shift, :ctrl)) {
    var desk = Desk.new(election(2, 1), keys)
    step = desk.app.step()
    desk.session.send_event(event)
    _ = desk.frame()

    changes_step = event is :key(:left | :right, :plain)
      or (event == :key(:enter, :plain) and keys == to_the_end_of_a_pile)
    quits = event == :key(:char('c'), :ctrl)
      or (event == :key(:char('q'), :plain) and not to_a_ballot.has(keys))
    expect (event, desk.app.step() != step, desk.session.has_quit()) == (event, changes_step, quits)
  }
}
