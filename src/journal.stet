// Keeps a count in its folder. The journal's first line is the election, and each line after that
// is an action, or announces a long one, in JSON. So a key costs one short write, and a correction
// leaves a trace.
import codec
import io
import json { Json }
import sha256
import ./count { Action, Count, Election, Entry, Refusal }
import ./seats { max_ballots }

pub type Journal {
  pub readonly folder: Path,
  pub readonly count: Count,
  // Whether opening it found a last line that a crash had cut short.
  pub readonly was_torn: Bool = false,
  // What the file should hold.
  contents: List<u8>,
  // A line that was torn, or whose write failed. Some or all of it may still follow `contents` in
  // the file, until the next action takes its place.
  leftover: List<u8> = [],
  bookmark: io.Bookmark? = none,
}

pub data Damaged { line_number: Int }

// Gives the bytes in the next line. A list's candidates can fill a line of any length, and without
// this, what a crash left of it couldn't be told from many entries that have been overwritten.
type Announcement = announce_line(Size)

Announcement is Json { is_saved = true }

fn journal_path(folder: Path) -> Path { "{folder}/journal.jsonl" }

// Whether these bytes are just one line, which reads as the value.
spec fn is_line_for<T: Json>(bytes: [u8], value: T) -> Bool {
  bytes.last() == '\n' and json.spells(bytes[..bytes.size - 1], value)
}

spec fn is_announcement(bytes: [u8]) -> Bool {
  any size: Size { is_line_for(bytes, Announcement.announce_line(size)) }
}

fn line_for<T: Json>(value: T) -> List<u8> { concat([json.encode(value), "\n"]) }

pub fn create(folder: Path, election: Election) -> Journal {
  claim if succeeds {
    result.count.election == election and any io.save_new(path, saved) returned _ {
      path.display() == journal_path(folder).display()
        and saved == result.contents
        and is_line_for(saved, election)
    }
  }

  contents = line_for(election)
  io.save_new(journal_path(folder), contents)
  Journal { folder, count: Count.new(election), contents }
}

// Returns none if no count has been started in the folder. The actions are applied afresh, so an
// edited file can't break the count's rules.
pub fn open(folder: Path) -> Journal? {
  // Opening a count removes nothing from its journal.
  claim before io.save(_, written) {
    any io.read returned found { written.starts_with(found) }
  }

  claim never uses files except [files.read, io.save]

  saved = io.read(journal_path(folder)) catch io.Error { reason: :missing, .. } { return none }
  var lines = (saved.strip_suffix("\n") else saved).split('\n').list()
  election = json.decode_saved<Election>(lines[0]) catch _ { fail Damaged { line_number: 1 } }
  torn = torn_pieces(lines[1..], saved.ends_with("\n"), election)
  lines.truncate(lines.size - torn)

  var count = Count.new(election)
  for at in 1..lines.size {
    replay(edit count, lines[at]) catch _ { fail Damaged { line_number: at + 1 } }
  }

  counted_size = lines.sum(line => line.size + 1)
  var contents = copy saved
  if contents.size < counted_size { contents.push('\n') }  // The last line lacked only its ending.

  // A run that was killed may have left lines that read back but aren't on the disk yet.
  io.save(journal_path(folder), contents)
  leftover = contents.split_off(counted_size)
  Journal { folder, count, was_torn: torn > 0, contents, leftover }
}

// Fails if the line can't be read, or can't come next. Nothing comes after a declaration.
fn replay(edit count: Count, line: [u8]) {
  action = json.decode_saved<Action>(line) catch _ {
    _ = json.decode_saved<Announcement>(line)
    if count.final_at is not none { fail Refusal.already_final }
    return
  }

  count.apply(action)
}

// Returns how many of the last lines are what a crash left of one action. There can be several,
// since the garbage in a long line may have line endings in it.
fn torn_pieces(lines: [[u8]], has_ending: Bool, election: Election) -> Size {
  if lines.find_last_where(line => is_readable(line)) is some(at)
      and at + 1 < lines.size
      and read_as<Announcement>(lines[at]) is some(:announce_line(size))
      and is_torn(lines[at + 1..].join("\n"), has_ending, size) {
    return lines.size - at - 1
  }

  Int(lines.last() is some(last) and is_torn(last, has_ending, longest_line(election)))
}

fn read_as<T: Json + Owned>(line: [u8]) -> T? { json.try_decode<T>(try line.utf8()) }

fn is_readable(line: [u8]) -> Bool {
  read_as<Action>(line) is not none or read_as<Announcement>(line) is not none
}

// Whether a crash could have left this of one action's line. It then lacks its ending, or has zeros
// or garbage where a part never reached the disk.
fn is_torn(line: [u8], has_ending: Bool, max_bytes: Size) -> Bool {
  if line.size > max_bytes { return false }
  text = line.utf8() else return true
  text.has('\0') or (not has_ending and json.try_decode<json.RawJson>(text) is none)
}

// No action in this election takes more bytes, with its line's ending, unless it's announced.
fn longest_line(election: Election) -> Size {
  lists = election.lists.size
  key: Action = :key(Entry { ballot: max_ballots, step: :second_pass, mark: :vote(lists) })
  tie: Action = :decide_tie(List.filled_by(lists, at => at + 1))
  max(json.encode(key).size, json.encode(tie).size) + 1
}

// Whether a file with this name and these bytes is this count's journal, as this window left it.
pub spec fn Journal.has_left(self, name: Str, found: [u8]) -> Bool {
  name == journal_path(@folder).display()
    and @contents.is_prefix_of(found)
    and found[@contents.size..].is_prefix_of(@leftover)
}

fn Journal.is_own(self, found: [u8]) -> Bool {
  found.starts_with(@contents) and @leftover.starts_with(found[@contents.size..])
}

// The folder may have been renamed or removed since, and another count started in its place.
pub fn Journal.is_in_its_folder(self) -> Bool {
  found = io.read(journal_path(@folder)) catch e {
    if e.reason is :missing | :not_folder | :is_folder { return false }
    fail e
  }

  @is_own(found)
}

// The SHA-256 of just the lines that gave the count, in hex. It doesn't read the file, which may
// have been replaced since. Nothing is accepted after a declaration, so a final count's lines end
// with it.
pub fn Journal.fingerprint(self) -> Text { codec.hex(sha256.sha256(@contents)) }

// Saves the action, and then applies it.
pub fn Journal.enter(edit self, action: Action) {
  claim never uses files except [Journal.append]

  // An action that's refused never reaches the file, where it would stop the count from opening.
  claim before Journal.append(_, _) { (old @count).refusal_of_new(action) is none }

  // Only the action's own line and announcements are added, and nothing follows its own.
  claim before Journal.append(_, line) { is_line_for(line, action) or is_announcement(line) }
  claim before Journal.append(_, _) {
    Journal.append never failed
      and every Journal.append(_, earlier) returned _ { is_announcement(earlier) }
  }

  // An action counts only once its own line, and nothing else, has been added to this folder's
  // journal and then synced.
  claim before Count.apply(_, applied) {
    applied == action and any io.Appender.sync(log) returned _ {
      log.file.name == journal_path(old @folder).display() and is_line_for(log.added, action)
    }
  }

  // It counts just once if this succeeds, and otherwise not at all.
  claim if succeeds {
    Count.apply.calls.size == 1
      and Count.apply returned _
      and any Journal.append(_, line) returned _ {
        is_line_for(line, action) and @contents.ends_with(line)
      }
  } else {
    identical(@count, old @count)
  }

  claim (old @contents).is_prefix_of(@contents)

  // Only the rules or the disk can stop it.
  claim if (old @count).refusal_of_new(action) is none { succeeds or fails io.Error }

  if @count.refusal_of_new(action) is some(refusal) { fail refusal }
  line = line_for(action)
  if line.size > longest_line(@count.election) {
    @append(line_for(Announcement.announce_line(line.size)))
  }

  @append(line)
  @count.apply(action)
}

// Adds the line to the file, and syncs it.
fn Journal.append(edit self, line: [u8]) {
  claim if succeeds {
    any io.Appender.sync(log) returned _ {
      log.file.name == journal_path(old @folder).display() and log.added == line
    }
  }

  // Nothing but the leftover is ever cut off, not even a line that was added from elsewhere.
  claim before io.Appender.cut_to(_, size) {
    size == (old @contents).size and any io.File.read_all returned found {
      found.size >= size and (old @leftover).starts_with(found[size..])
    }
  }

  // A line is added only to this count's own journal.
  claim before io.Appender.add(log, _) {
    log.change is :same
      or any io.File.read_all returned found { (old self).has_left(log.file.name, found) }
  }

  // A cut is on the disk before a line is added, so a power cut can't mix that with an older one.
  claim before io.Appender.add(_, _) {
    after io.Appender.cut_to(_, _) returned _ { io.Appender.sync returned _ }
  }

  // Nothing changes the file once the line has been added.
  claim before io.Appender.cut_to(_, _) { io.Appender.add never called }
  claim before io.Appender.add(_, _) { io.Appender.add never called }
  claim never uses files except [
    files.read,
    io.open_appender,
    io.Appender.cut_to,
    io.Appender.add,
    io.Appender.sync,
    io.Appender.into_bookmark,
  ]

  // The line is in the fingerprint just if this succeeds.
  claim @contents == if succeeds { old @contents + line } else { old @contents }
  claim identical(@count, old @count)

  _ = io.open(journal_path(@folder))  // If it's missing, the appender would create it.
  var log = io.open_appender(journal_path(@folder), @bookmark.take())
  if log.change is not :same {
    if not @is_own(log.file.read_all()) { fail log.file.error(:changed) }
    log.cut_to(@contents.size)
    log.sync()
  }

  @leftover = line
  log.add(line)
  log.sync()
  @leftover.clear()
  @bookmark = log.into_bookmark()
  @contents.extend(line)
}
