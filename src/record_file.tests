import system { FakeDisk }
import ./record { Sample, declaration, journal_file, sample, text }
import ./samples { reopened }

with Fs, Disk, FileInfo, FileControl = FakeDisk.new()

pub const file = "count/record.txt"

// The contents of record-1.txt and those after it.
pub fn kept() -> List<List<u8>> {
  number = io.list_names("count").count(name => name.starts_with("record-"))
  List.filled_by(number, at => io.read("count/record-{at + 1}.txt"))
}

type Samples = List<Sample> where it.size <= 12

test "just the final records that were replaced are kept, in order" (kinds: Samples) {
  var expected = List<List<u8>>()
  for at, kind in kinds {
    if at > 0 and kinds[at - 1] != :provisional and kinds[at - 1] != kind {
      expected.push(io.read(file))
    }

    save(sample(kind))
    expect io.read_text(file) == text(sample(kind)) and kept() == expected
  }
}

test "wherever the disk or the power fails in a save, the final record survives" {
  save(sample(:final))
  (declared, next) = (io.read(file), sample(each(Sample.all)))
  if each(true, false) {
    Disk.power_loss_after = each(0..20)
  } else {
    Fs.failing_calls = [each(0..50)]
  }

  is_saved = {
    save(next)
    true
  } catch _ {
    false
  }

  Fs.failing_calls.clear()
  Disk.restart(each(0..10))
  expect io.read(file) == declared or (io.read_text(file) == text(next) and kept() == [declared])
  if is_saved { expect io.read_text(file) == text(next) }
}

test "a final record takes the lowest number that nothing has" {
  save(sample(:final))
  io.make_folders("count/record-1.txt")
  io.save("count/record-3.txt", "third")
  save(sample(:provisional))
  expect io.read_text("count/record-2.txt") == text(sample(:final))
  expect io.read_text("count/record-3.txt") == "third"
}

test "a final record is kept byte for byte, whatever its title, and after an editor has had it" {
  declared = text(sample(:final))
  earlier = each(
    declared.replace("Harbor Works 2027", "PROVISIONAL, not a final result").into_bytes(),
    declared.replace("\n", "\r\n").into_bytes(),
    concat(["Signed by the committee\n", declared]),
    concat([declared, [u8(0xfc)]]),
  )

  io.save(file, earlier)
  save(sample(:provisional))
  expect kept() == [earlier]
}

test "a final record that can't be read or kept is left alone" {
  save(sample(:final))
  next = sample(:provisional)
  Fs.denied = [each(file, "count/record-1.txt")]
  expect save(next) fails io.Error { reason: :denied, .. }
  Fs.denied.clear()
  expect io.read_text(file) == text(sample(:final)) and kept().is_empty()
}

// How a window last left its journal.
type Ending = whole | torn | failed_write

fn window_with(ending: Ending) -> Journal {
  var window = sample(:provisional)
  match ending {
    :whole => {}
    :torn => {
      Fs.files[journal_file].extend(`{"key":{"bal`)
      window = reopened()
    }
    :failed_write => {
      Fs.failing_changes = [1, 0]  // The sync fails, and so does removing the line.
      expect window.enter(:correct_seats(2)) fails io.Error { .. }
      Fs.failing_changes.clear()
      expect io.read_text(journal_file).contains("correct_seats")
    }
  }

  window
}

type Meddling = remove | remove_folder | recount | add_entry | cut(at: u8) | alter(at: u8)
type Attempts = List<Bool> where 1 <= it.size <= 3

test "whatever became of its journal, a window changes no file" (
  ending: Ending,
  meddling: Meddling,
  is_save: Attempts,
) {
  _ = sample(:provisional)
  counted = io.read(journal_file).size
  var window = window_with(ending), bytes = io.read(journal_file)
  save(window)
  match meddling {
    :remove => io.remove(journal_file)
    :remove_folder => io.remove_tree("count")
    :recount => save(sample(:other_final))
    :add_entry => io.save(journal_file, concat([bytes, `{"correct_box":2}`, "\n"]))
    :cut(at) => io.save(journal_file, bytes[..at % counted])
    :alter(at) => {
      bytes[at % bytes.size] ^= 1
      io.save(journal_file, bytes)
    }
  }

  before = copy Fs.files
  for saves in is_save {
    if saves {
      expect save(window) fails JournalChanged {}
    } else {
      expect window.enter(declaration) fails io.Error { .. }
    }

    expect Fs.files == before
  }
}

test "what's left of a window's own torn or failed write doesn't stop its record" {
  window = window_with(each(:torn, :failed_write))
  bytes = io.read(journal_file)
  io.save(journal_file, bytes[..bytes.size - each(0..=12)])
  save(window)
  expect io.read_text(file) == text(window)
}
