// Saves the count record beside its journal, and never destroys a final one.
import io
import ./journal { Journal }
import ./record

pub const file_name = "record.txt"

spec fn says_provisional_on_line_two(saved: [u8]) -> Bool {
  any end in 0..saved.size {
    saved[end] == '\n'
      and (every at in 0..end { saved[at] != '\n' })
      and "PROVISIONAL".is_prefix_of(saved[end + 1..])
  }
}

pub data JournalChanged {}

// The message is worded to follow the program's name. The screen gives it a capital.
pub data NotSaved { message: LogLine }

pub fn save_or_explain(journal: Journal) {
  save(journal) catch e {
    fail NotSaved {
      message: match e {
        JournalChanged(_) =>
          "This count's journal is missing or has changed, so its record wasn't saved."
        io.Error(problem) => "the count is saved, but not its record: {problem}"
      },
    }
  }
}

pub fn save(journal: Journal) {
  // Nothing is written unless the folder has been found to hold this count's own journal.
  claim before io.save(_, _) {
    any io.read(from, _) returned found { journal.has_left(from.display(), found) }
  }

  claim before io.save_new(_, _) {
    any io.read(from, _) returned found { journal.has_left(from.display(), found) }
  }

  // A file is replaced only if it's provisional, or once all of it has been saved under a new name.
  claim before io.save(to, _) {
    (any io.read(from, _) failed problem { from == to and problem.reason == :missing })
      or any io.read(from, _) returned found {
        from == to
          and (says_provisional_on_line_two(found)
            or any io.save_new(_, kept) returned _ { kept == found })
      }
  }

  claim never uses files except [files.read, io.save, io.save_new, io.sync, io.sync_parent]

  path: Path = "{journal.folder}/{file_name}"
  text = record.text(journal)
  if not journal.is_in_its_folder() { fail JournalChanged {} }
  earlier = io.read(path) catch io.Error { reason: :missing, .. } { return io.save(path, text) }
  if earlier == text.bytes {
    // The save that wrote it may have been cut short before it reached the disk.
    io.sync(path)
    return io.sync_parent(path)
  }

  if not is_provisional(earlier) { keep(journal.folder, earlier) }
  io.save(path, text)
}

// Anything else may be a final record that an editor has changed, so it's treated as one.
fn is_provisional(saved: [u8]) -> Bool {
  end = saved.find('\n') else return false
  saved[end + 1..].starts_with("PROVISIONAL")
}

// Saves the record under the lowest unused number.
fn keep(folder: Path, saved: [u8]) {
  var number = 1
  while io.exists(kept_path(folder, number)) { number += 1 }
  io.save_new(kept_path(folder, number), saved)
}

fn kept_path(folder: Path, number: Int) -> Path { "{folder}/record-{number}.txt" }
