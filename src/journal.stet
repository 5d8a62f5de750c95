// Keeps a count in its folder. The journal's first line is the election, and each line after that
// is an action, in JSON. So a key costs one short write, and a correction leaves a trace.
import codec
import io
import json
import sha256
import ./count { Action, Count, Election, Entry }
import ./seats { max_ballots }

pub type Journal {
  pub readonly folder: Path,
  pub readonly count: Count,
  // Whether opening it found a last line that a crash had cut short.
  pub readonly was_torn: Bool = false,
  // What the file should hold.
  contents: List<u8>,
  // A line that was torn, or whose write failed. Some or all of it may still follow `contents` in
  // the file, until the next action takes its place.
  leftover: List<u8> = [],
  bookmark: io.Bookmark? = none,
}

pub data Damaged { line_number: Int }

fn journal_path(folder: Path) -> Path { "{folder}/journal.jsonl" }

// Whether these bytes are just one line, which reads as the value.
spec fn is_line_for<T: json.Json>(bytes: [u8], value: T) -> Bool {
  bytes.last() == '\n' and json.spells(bytes[..bytes.size - 1], value)
}

pub fn create(folder: Path, election: Election) -> Journal {
  claim if succeeds {
    result.count.election == election and any io.save_new(path, saved) returned _ {
      path.display() == journal_path(folder).display()
        and saved == result.contents
        and is_line_for(saved, election)
    }
  }

  contents = concat([json.encode(election), "\n"])
  io.save_new(journal_path(folder), contents)
  Journal { folder, count: Count.new(election), contents }
}

// Returns none if no count has been started in the folder. The actions are applied afresh, so an
// edited file can't break the count's rules.
pub fn open(folder: Path) -> Journal? {
  // Opening a count removes nothing from its journal.
  claim before io.save(_, written) {
    any io.read returned found { written.starts_with(found) }
  }

  claim never uses files except [files.read, io.save]

  saved = io.read(journal_path(folder)) catch io.Error { reason: :missing, .. } { return none }
  var lines = (saved.strip_suffix("\n") else saved).split('\n').list()
  election = json.decode_saved<Election>(lines[0]) catch _ { fail Damaged { line_number: 1 } }
  torn = torn_pieces(lines[1..], saved.ends_with("\n"), election)
  lines.truncate(lines.size - torn)

  var count = Count.new(election)
  for at in 1..lines.size {
    count.apply(json.decode_saved<Action>(lines[at])) catch _ {
      fail Damaged { line_number: at + 1 }
    }
  }

  counted_size = lines.sum(line => line.size + 1)
  var contents = copy saved
  if contents.size < counted_size { contents.push('\n') }  // The last line lacked only its ending.

  // A run that was killed may have left lines that read back but aren't on the disk yet.
  io.save(journal_path(folder), contents)
  leftover = contents.split_off(counted_size)
  Journal { folder, count, was_torn: torn > 0, contents, leftover }
}

// Returns how many of the last lines are what a crash left of one action. There can be several,
// since the garbage in a long line may have line endings in it.
fn torn_pieces(lines: [[u8]], has_ending: Bool, election: Election) -> Size {
  if lines.find_last_where(line => action_in(line) is not none) is some(at)
      and at + 1 < lines.size
      and action_in(lines[at]) is some(:announce_line(size))
      and is_torn(lines[at + 1..].join("\n"), has_ending, size) {
    return lines.size - at - 1
  }

  Int(lines.last() is some(last) and is_torn(last, has_ending, longest_line(election)))
}

fn action_in(line: [u8]) -> Action? { json.try_decode<Action>(try line.utf8()) }

// Whether a crash could have left this of one action's line. It then lacks its ending, or has zeros
// or garbage where a part never reached the disk.
fn is_torn(line: [u8], has_ending: Bool, max_bytes: Size) -> Bool {
  if line.size > max_bytes { return false }
  text = line.utf8() else return true
  text.has('\0') or (not has_ending and json.try_decode<json.RawJson>(text) is none)
}

// No action in this election takes more bytes, with its line's ending, unless it's announced.
fn longest_line(election: Election) -> Size {
  lists = election.lists.size
  key: Action = :key(Entry { ballot: max_ballots, step: :second_pass, mark: :vote(lists) })
  tie: Action = :decide_tie(List.filled_by(lists, at => at + 1))
  max(json.encode(key).size, json.encode(tie).size) + 1
}

// Whether a file with this name and these bytes is this count's journal, as this window left it.
pub spec fn Journal.has_left(self, name: Str, found: [u8]) -> Bool {
  name == journal_path(@folder).display()
    and @contents.is_prefix_of(found)
    and found[@contents.size..].is_prefix_of(@leftover)
}

fn Journal.is_own(self, found: [u8]) -> Bool {
  found.starts_with(@contents) and @leftover.starts_with(found[@contents.size..])
}

// The folder may have been renamed or removed since, and another count started in its place.
pub fn Journal.is_in_its_folder(self) -> Bool {
  found = io.read(journal_path(@folder)) catch e {
    if e.reason is :missing | :not_folder | :is_folder { return false }
    fail e
  }

  @is_own(found)
}

// The SHA-256 of just the lines that gave the count, in hex. It doesn't read the file, which may
// have been replaced since. Nothing is accepted after a declaration, so a final count's lines end
// with it.
pub fn Journal.fingerprint(self) -> Text { codec.hex(sha256.sha256(@contents)) }

// Saves the action, and then applies it. A list's candidates can fill a line of any length, so such
// a line is announced first. Otherwise, what a crash left of it couldn't be told from many entries
// that have been overwritten.
pub fn Journal.enter(edit self, action: Action) {
  claim never uses files except [Journal.append]
  claim never uses Count.apply except [Journal.append]
  claim before Journal.append(_, added) {
    (old @count).refusal(action) is none
      and (old @count).has_distinct_names(action)
      and (added == action or added is :announce_line(_))
  }

  claim before Journal.append(_, _) {
    action is :announce_line(_) or Journal.append(action: action) never called
  }

  claim if succeeds {
    Journal.append(action: action) returned _
  } else {
    identical(@count, old @count)
  }

  claim if (old @count).refusal(action) is none and (old @count).has_distinct_names(action) {
    succeeds or fails io.Error
  }

  if @count.refusal(action) is some(refusal) { fail refusal }
  if @count.names_refusal(action) is some(refusal) { fail refusal }
  size = json.encode(action).size + 1
  if size > longest_line(@count.election) { @append(:announce_line(size)) }
  @append(action)
}

// Saves the action as one line, and then applies it.
fn Journal.append(edit self, action: Action) {
  // An action counts only once its own line, and nothing else, has been added to this folder's
  // journal and then synced.
  claim before Count.apply(_, applied) {
    applied == action and any io.Appender.sync(log) returned _ {
      log.file.name == journal_path(old @folder).display() and is_line_for(log.added, action)
    }
  }

  // Nothing but the leftover is ever cut off, not even a line that was added from elsewhere.
  claim before io.Appender.cut_to(_, size) {
    size == (old @contents).size and any io.File.read_all returned found {
      found.size >= size and (old @leftover).starts_with(found[size..])
    }
  }

  // A line is added only to this count's own journal.
  claim before io.Appender.add(log, _) {
    log.change is :same
      or any io.File.read_all returned found { (old self).has_left(log.file.name, found) }
  }

  // A cut is on the disk before a line is added, so a power cut can't mix that with an older one.
  claim before io.Appender.add(_, _) {
    after io.Appender.cut_to(_, _) returned _ { io.Appender.sync returned _ }
  }

  // Nothing changes the file once the line has been added.
  claim before io.Appender.cut_to(_, _) { io.Appender.add never called }
  claim before io.Appender.add(_, _) { io.Appender.add never called }
  claim never uses files except [
    files.read,
    io.open_appender,
    io.Appender.cut_to,
    io.Appender.add,
    io.Appender.sync,
    io.Appender.into_bookmark,
  ]

  // An action that's refused never reaches the file, where it would stop the count from opening.
  claim before io.open_appender(_, _, _, _) { (old @count).refusal(action) is none }

  // It counts just once if this succeeds, and otherwise not at all.
  claim if succeeds {
    Count.apply.calls.size == 1
      and Count.apply returned _
      and (old @contents).is_prefix_of(@contents)
      and is_line_for(@contents[(old @contents).size..], action)
  } else {
    identical(@count, old @count) and @contents == old @contents
  }

  claim if action is :announce_line(_) { identical(@count, old @count) }

  // Only the rules or the disk can stop it.
  claim if (old @count).refusal(action) is none { succeeds or fails io.Error }

  if @count.refusal(action) is some(refusal) { fail refusal }
  line = concat([json.encode(action), "\n"])
  _ = io.open(journal_path(@folder))  // If it's missing, the appender would create it.
  var log = io.open_appender(journal_path(@folder), @bookmark.take())
  if log.change is not :same {
    if not @is_own(log.file.read_all()) { fail log.file.error(:changed) }
    log.cut_to(@contents.size)
    log.sync()
  }

  @leftover = line
  log.add(line)
  log.sync()
  @leftover.clear()
  @bookmark = log.into_bookmark()
  @contents.extend(line)
  @count.apply(action)
}
