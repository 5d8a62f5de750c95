// The state of the interface, and what the user can do to it.
import io
import ./ballot { Step }
import ./count { Count, Refusal }
import ./journal { Journal }
import ./pile { NothingToUndo, Pile, PileEnded, UnknownKey }
import ./words

pub data App {
  journal: Journal,
  pile: Pile,
  // A volunteer looks at the paper and not the screen, so after a key that wasn't counted, each
  // later one would land on the wrong ballot. An alert stops all keys until it's been read.
  alert: Text? = none,
}

pub fn App.new(take journal: Journal) -> App {
  pile = Pile.new(journal.count, next_step(journal.count) else :committee)
  var app = App { journal, pile }
  if app.journal.was_torn {
    app.alert = "The last entry was cut short, and has been dropped."
  }

  app
}

// The earliest step that some ballot awaits.
pub fn next_step(count: Count) -> Step? { Step.all.first_where(step => count.awaiting(step) > 0) }

pub fn App.open(edit self, step: Step) { @pile = Pile.new(@journal.count, step) }

// Opens the tab that's this many places to the right, going round at the ends.
pub fn App.change_tab(edit self, places: Int) {
  @open(Step.all[(Int(@pile.step) + places).floor_mod(Step.all.size)])
}

pub fn App.go_on(edit self) { @open(next_step(@journal.count) else :committee) }

pub type Keystroke = char(Char) | erase | undo

pub fn App.key(edit self, keystroke: Keystroke) {
  {
    match keystroke {
      :char(char) => @pile.type_char(edit @journal, char)
      :erase => @pile.erase(edit @journal)
      :undo => @pile.undo(edit @journal)
    }
  } catch e {
    @alert = match e {
      Refusal(refusal) => words.reason(refusal)
      io.Error(problem) => "That couldn't be saved, so it isn't counted: {problem}"
      UnknownKey(key) => "\"{key.typed}\" isn't a list's number, x for invalid or d for doubtful."
      PileEnded(_) => "There are no more ballots in this pile."
      NothingToUndo(_) => "There's no key to take back. Use Up and Delete to erase an older entry."
    }
  }
}
