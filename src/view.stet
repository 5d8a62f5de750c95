// What the screen shows, and what each key does.
import extra/term_ui as ui
import extra/tui { Style }
import ./app { App, next_step }
import ./ballot { Step }
import ./count { Count, Election, Outcome }
import ./council { could_change }
import ./dialogs
import ./pile { Pile, list_key }
import ./slip { find_slip }
import ./words

const bold = Style { bold: true }
const dim = Style { dim: true }

// This runs several times for each key, so it changes the state only inside a handler.
pub fn show(edit app: App) {
  heading(app.journal.count)
  tab_bar(app)
  slip_warning(app)
  match app.tab {
    :keying(pile) if pile.step == :second_pass => blind_tab(app.journal.count, pile)
    :keying(pile) => keying_tab(app.journal.count, pile)
    :result(lines) => result_tab(lines)
  }

  if ui.is_pressed(:right) { app.change_tab(1) }
  if ui.is_pressed(:left) { app.change_tab(-1) }
  if ui.is_pressed(:char('q')) {
    if app.current_ballot() is none { ui.quit() } else { app.ask_about_quitting() }
  }

  if app.tab is :keying(_) { keying_keys(edit app) } else { result_keys(edit app) }
  dialogs.show(edit app)
}

fn keying_keys(edit app: App) {
  ui.label(" Backspace undo  ↑↓ move  g go to  Del erase  ←→ step  q quit", style: dim)
  if edit app.tab is :keying(pile) {
    if ui.is_pressed(:up) { pile.move_to(pile.cursor - 1) }
    if ui.is_pressed(:down) { pile.move_to(pile.cursor + 1) }
    if ui.is_pressed(:home) { pile.move_to(0) }
    if ui.is_pressed(:end) { pile.move_to(pile.numbers.size) }
  }

  if ui.is_pressed(:char('g')) { app.dialog = :ask_number(:go_to, "") }
  if ui.is_pressed(:backspace) { app.key(:undo) }
  if ui.is_pressed(:delete) { app.key(:erase) }
  if app.current_ballot() is none and ui.is_pressed(:enter) { app.go_on() }
  ui.on_event(event => {
    match event {
      :key(:char(char), :plain) => app.key(:char(char))
      // A second Esc after an alert mustn't raise another, and the library handles the rest.
      :key(:escape, :plain) | :key(:char('c' | 'l'), :ctrl) => return false
      :key(_, _) | :paste(_) => app.key(:stray)
      else => return false
    }

    true
  })
}

fn result_keys(edit app: App) {
  ui.label(
    " c candidates  m minimum  t decide a tie  f declare final  s save the record",
    style: dim,
  )
  ui.label(
    " b correct the box  n correct the number of seats  ↑↓ scroll  ←→ step  q quit",
    style: dim,
  )
  if ui.is_pressed(:char('b')) { app.dialog = :ask_number(:box, "") }
  if ui.is_pressed(:char('n')) { app.dialog = :ask_number(:seats, "") }
  if ui.is_pressed(:char('c')) { app.ask_about_candidates() }
  if ui.is_pressed(:char('m')) { app.dialog = :ask_number(:minimum, "") }
  if ui.is_pressed(:char('t')) { app.ask_about_tie() }
  if ui.is_pressed(:char('f')) { app.ask_about_final(Clock.now()) }
  if ui.is_pressed(:char('s')) { app.save_record() }
}

fn heading(count: Count) {
  ui.row(gap: 1, padding: (1, 0), () => {
    ui.label(count.election.title, style: bold, width: :fill)
    if count.final_at is none {
      ui.label("not final", style: dim)
    } else {
      ui.label("FINAL", style: Style { bold: true, color: :green })
    }
  })
}

fn keying_tab(count: Count, pile: Pile) {
  outcome = count.outcome()
  ui.row(height: :fill, () => {
    pile_panel(count, pile)
    lists_panel(count, outcome)
  })

  standing(count, outcome)
}

// Any total would tell a volunteer whether a key agreed with the first pass.
fn blind_tab(count: Count, pile: Pile) {
  ui.row(height: :fill, () => {
    pile_panel(count, pile)
    keys_panel(count.election)
  })
}

fn result_tab(lines: [Text]) {
  ui.panel("Result", padding: (1, 0), () => {
    ui.scroll_list("record", lines.size, at => ui.text(lines[at]))
  })
}

fn standing(count: Count, outcome: Outcome) {
  proved require count.has_outcome(outcome)

  is_open = could_change(outcome.council, outcome.tally.unsettled) or outcome.has_open_tie()
  ui.column(padding: (1, 0), () => {
    ui.label(words.balance(outcome.tally, count.election.box))

    // Its height is fixed, so that the ballots above don't jump as the sentence changes.
    ui.column(height: :fixed(2), () => {
      style = Style { color: if is_open { :yellow } else { :green } }
      ui.text(words.prospect(count, outcome), style: style)
    })
  })
}

// Each tab says how many ballots await its step, unless that would give away the first pass.
fn tab_bar(app: App) {
  ui.row(gap: 1, () => {
    for step in Step.all {
      waiting = app.journal.count.awaiting(step)
      is_hidden = app.step() == :second_pass and step is :recheck | :committee
      badge: Text = if waiting > 0 and not is_hidden { " ({waiting})" } else { "" }
      ui.label(" {words.step_title(step)}{badge} ", style: Style { reverse: app.step() == step })
    }

    ui.label(" Result ", style: Style { reverse: app.step() is none })
  })
}

// It would tell a volunteer in the second pass that the passes differ, so it isn't shown there.
fn slip_warning(app: App) {
  claim if app.step() == :second_pass { ui.label never called }
  claim before ui.label(text, _, _, _, _) {
    find_slip(app.journal.count.ballots) is some(named)
      and text == " The passes may be out of step from ballot {named.first} to ballot {named.last}."
  }

  claim if app.step() != :second_pass and find_slip(app.journal.count.ballots) is not none {
    ui.label called
  }

  if app.step() == :second_pass { return }
  slip = find_slip(app.journal.count.ballots) else return
  ui.label(
    " The passes may be out of step from ballot {slip.first} to ballot {slip.last}.",
    style: Style { color: :yellow },
  )
}

table instruction(step: Step) -> Str {
  :first_pass  => "Key what the paper says."
  :second_pass => "Key it again. The first pass is hidden."
  :recheck     => "The passes differ. Look again together."
  :committee   => "It's doubtful. Key the ruling."
}

fn pile_panel(count: Count, pile: Pile) {
  ui.panel(words.step_title(pile.step), width: :fill, padding: (1, 0), () => {
    if pile.current() is some(number) {
      heading = "Ballot {number}  ({pile.cursor + 1} of {pile.numbers.size})"
      ui.label(heading, style: Style { bold: true, color: :cyan })
      ui.text(instruction(pile.step))
      if pile.step is :recheck | :committee { earlier_entries(count, number, pile.step) }
    } else {
      ui.label(
        if pile.numbers.is_empty() { "No ballots here" } else { "End of the pile" },
        style: bold,
      )
      ui.text(what_is_next(count, pile.step))
    }

    ui.separator()
    ui.with_size((_, rows) => {
      first = max(min(pile.cursor - rows * 2 / 3, pile.numbers.size - rows), 0)
      for at in first..min(first + rows, pile.numbers.size) { ballot_row(count, pile, at) }
    })
  })
}

fn what_is_next(count: Count, current: Step) -> Text {
  if current == :second_pass { return "Enter goes on." }
  step = next_step(count) else return "Enter: the result."
  "Enter: {words.step_title(step)}, {count.awaiting(step).with_noun("ballot", "ballots")} to do."
}

fn earlier_entries(count: Count, number: Size, current: Step) {
  for step in Step.all[..Int(current)] {
    mark = count.ballots[number - 1].entry(step) else continue

    // However long the names are, the ballots below keep some room.
    ui.row(height: :at_most(3), () => {
      ui.label("  {words.step_title(step)}", width: :fixed(15))
      ui.text(words.mark_name(count.election, mark), width: :fill)
    })
  }
}

// Only the pile's own step is shown, so that the second pass is blind.
fn ballot_row(count: Count, pile: Pile, at: Size) {
  number = pile.numbers[at]
  mark = count.ballots[number - 1].entry(pile.step)
  is_current = at == pile.cursor
  entry = if is_current and (mark is none or not pile.digits.is_empty()) {
    "{pile.digits}_"
  } else {
    words.mark_name(count.election, mark)
  }

  style = Style { reverse: is_current, color: if mark == :doubtful { :yellow } else { :usual } }
  ui.label("{"{number}".pad_start(6)}  {entry}", style: style)
}

const lists_width: ui.Length = :percent(45)

fn keys_panel(election: Election) {
  lists = election.lists
  ui.panel("Lists", width: lists_width, padding: (1, 0), () => {
    list_row("Key", "", style: dim)
    ui.scroll_list("lists", lists.size, takes_focus: false, at => {
      list_row(list_key(at + 1, lists.size), lists[at])
    })

    list_row("x", "invalid")
    list_row("d", "doubtful")
  })
}

fn lists_panel(count: Count, outcome: Outcome) {
  lists = count.election.lists
  ui.panel("Settled so far", width: lists_width, padding: (1, 0), () => {
    list_row("Key", "", "Votes", "Seats", style: dim)
    ui.scroll_list("lists", lists.size, takes_focus: false, at => {
      seats = "{outcome.seats(at)}{if outcome.is_tied_for_a_seat(at) { "+?" } else { "" }}"
      list_row(list_key(at + 1, lists.size), lists[at], "{outcome.tally.votes[at]}", seats)
    })

    list_row("x", "invalid", "{outcome.tally.invalid}", "")
    list_row("d", "doubtful", "{count.awaiting(:committee)}", "")
  })
}

fn list_row(key: Str, name: Str, votes: Str = "", seats: Str = "", style: Style = Style {}) {
  ui.row(gap: 1, style: style, () => {
    ui.label(key, style: bold, width: :fixed(3))
    ui.text(name, width: :fill)
    ui.label(votes, align: :right, width: :fixed(6))
    ui.label(seats, align: :right, width: :fixed(5))
  })
}
