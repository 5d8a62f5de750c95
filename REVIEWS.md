# Reviews

## 2027-01-07, at 902ca76
Two bugs, both in how candidates' names are read. None was found in the ballots, the seats, the
warning of a slip or the saving.

### Bugs
Both start from this count: 5 ballots, 2 seats, the lists Shop Floor and Office, and `11122` in both
passes. Names were pasted after `c`, and the result was declared with `f` and `y`.

**1. An invisible character after the `*` loses the mark, and the wrong person is elected.**
- Input: Shop Floor has `Sam` and `Anna*`. Office has `Olaf` and `Bea*`, where a zero-width space
  (U+200B) follows Bea's `*`, as it can in text copied from a web page or a chat. The minimum is 1.
- Right: Sam and Bea are elected, or else the line is refused. The line shows a closing `*`, so Olaf
  steps back and rule 3 gives his seat to his own list's Bea. That's the result without the U+200B.
- Seen: no alert, and a FINAL record that elects Sam and Anna, so Office loses its only seat. The
  editor and the record both show `Bea*`, and the record says "A * marks the minority gender", so
  proofreading the names can't find it. U+FEFF, U+2060, U+00AD and U+FE0F lose the mark too.

**2. The same name is accepted twice, and that person is elected twice.**
- Input: Shop Floor has `Anna Meier`. Office has `Anna Meier` with a no-break space (U+00A0) between
  the words, as a word processor or a web page may give.
- Right: the second is refused. README.md says "No name can be there twice, on any list", and
  NOTES.md's rule 11 is "Nobody is elected twice".
- Seen: no alert, and a FINAL record that elects Anna Meier to both seats, on lines that look alike.
  It's the same with two spaces between the words, and with `Ayşe Yılmaz` and `Ayşe YILMAZ`, which
  differ only in case. Within one list, a repeat is also accepted if it has a leading U+FEFF, a
  trailing U+200B or a soft hyphen inside.

### For the owner to decide
Each was seen, and may be deliberate.
1. **"Can't move a seat" is said while a minimum is set but not yet in effect.** Take README.md's
   worked example's candidates, 3 seats, votes 13, 7 and 1, two doubtful ballots and a minimum of 1.
   Until Drivers' candidates are entered, those ballots "can't move a seat". After that they
   "COULD". A committee that rules first is told that its rulings don't matter, when they do.
2. **"COULD move a seat" can be said when the same people are elected anyway.** With those
   candidates, 2 seats, a minimum of 2, votes 1, 2 and 5 and one doubtful ballot, every ruling
   elects S3 and D2 with no tie. Only who wins under rule 1 and then steps back can change. The
   ticket on candidates asked for that, but the sentence doesn't say so.
3. **A journal that loses whole lines opens with no alert,** as README.md admits. Without its last
   line, a declared count is "not final" and open to changes again. The FINAL record beside it is
   moved to `record-1.txt`, and nothing on the screen says so. Should it?
4. **A mark that's nearly right is silently no mark:** `Dora (*)`, `*Eva`, `Fay*,`, or the
   look-alikes `＊` and `∗`. Nothing says how many candidates were read as marked.
5. **A half-typed list number outlives Esc, and `g` with Esc.** With 12 lists, `1`, Esc and `03` key
   a vote for list 10, and start the next ballot with `3`. A wrong key or `q` would drop the `1`.
6. **A key after the journal was removed leaves an empty journal.** The key is rightly refused, but
   the next start says "line 1 of journal.jsonl is damaged", and not that the journal is gone.

The owner has already accepted that the warning misses two skipped papers, and a slip among sorted
papers. It does miss both. NOTES.md has the open question on hiding it in the second pass.

### What was tried
All of it was on the built program, in a terminal.
- 4,000 random counts of 1 to 6 lists, with short lists, minimums and ties, against a model written
  from README.md: who is elected, steps back and comes in, and COULD or can't. None differed.
- A journal cut at every byte, edited in place or removed while open, or reached through a link. Two
  windows on one count, odd folder names, and closing the terminal.
- A tie of 24 lists, long names, screens from 1 by 1 to 300 by 100, and odd text in pasted names.
- 999,999 disputed ballots (1 s to open, 0.1 s a key), 10,000 keys in one burst, 5,000 pasted
  candidates and 300 lists.

Not tried: power cuts, a full disk, a read-only folder, and a keypad without Num Lock.

## 2027-01-07, at e80d088
A second look at the same code, where the review above didn't go. Two more bugs, and its two are
still open. None was found in the keying of ballots, the seats or the journal.

### Bugs
**1. An Alt key in the candidates' editor throws the names away, and can declare the result final.**
- Input: 5 ballots, 2 seats, the lists Shop Floor and Office, and `11122` in both passes. On the
  result, press `c`, `1` and Enter. Type `Sam Berg`, `Anna Lind*` and `Carl` on a line each. Press
  Alt-F, the usual key for the next word, and type on: ` Meyer`. Alt-F was sent as the bytes Esc and
  `f` together, which is also what a Mac's Terminal sends for Option-→.
- Right: the cursor moves or nothing happens, and the editor holds the three names. README.md gives
  only Esc as cancelling, and nobody asked to declare the result.
- Seen: the editor closes and the names are lost. "Declare the result final?" opens, and the `y` of
  Meyer answers it. The record is FINAL with nobody elected, and `c` now says that nothing can be
  changed. That much takes a typist who is looking at the paper, but the names are lost either way.
  Alt-Backspace and Alt-Enter lose them too, and Alt-B (Option-←) loses them and opens "Correct the
  number in the box".

**2. A window left open writes its record over another count's.**
- Input: in the folder `harbor`, count 6 ballots for 2 seats with `111112` in both passes, declare
  it, and leave the window open. Rename the folder to `harbor-first`. In a second window, recount in
  a new `harbor` with the same form and `111222` in both passes, declare that and quit. Then press
  `q` in the first window.
- Right: `harbor/record.txt` still has the recount's 3 and 3 votes, and one seat each. README.md
  calls it "the count record to print and sign", and the first window's count isn't in that folder.
- Seen: exit code 0 and no message. `harbor/record.txt` is FINAL, with 5 and 1 votes and both seats
  for Shop Floor. Its fingerprint isn't that of the journal beside it. The right record has been
  moved to `record-1.txt`.
- No second window is needed. Ctrl-Z in the first count, the same rename and recount, and then
  closing the terminal put the first count's PROVISIONAL record in place of the FINAL one.

### For the owner to decide
Each was seen, and may be deliberate.
1. **Ctrl-Z, which many press to undo, leaves a pile with no alert.** Later keys go to the shell.
   The same command then says "this count is open in another window", though there's none. `fg`
   brings it back, but README.md mentions neither.
2. **"The count is saved" is said when it's gone.** With the folder removed while open, the question
   after `q` and the message at the end both say so. With just the journal removed from a declared
   count, `s` says "Saved" and `q` exits with 0, so nothing tells that the fingerprint can't be
   checked any more.
3. **A count can't be opened, even to read it, without room for a second copy of its journal.** It
   says "can't open the count", and loses nothing.
4. **Some keys with no use don't stop the keying:** Page Up and Page Down when the lists all fit,
   and a keypad's 5 without Num Lock. A keypad's 9 and 3 are then those first two. README.md warns
   that its keys move the cursor or change the step, but these three do nothing at all.
5. **Two people with one name can't both stand,** and nor can `Anna Weiß` and `Anna Weiss`. The
   refusal doesn't suggest adding something to tell them apart.
6. **A refusal of pasted names doesn't say which line is at fault.** With a direction mark (U+200E)
   or a word processor's soft line break, every line looks right in the editor.

### What was tried
All of it was on the built program, in a terminal.
- 600 random counts of 1 to 12 lists, with 240 moves each and two restarts, against a model of the
  piles: keys, Backspace, Delete, arrows, `g`, Enter, `q`, and keys during an alert. No entry
  differed.
- 26 unusual keys in a pile. Pastes with tabs, other line breaks and other scripts in the editor,
  and a resize while it's open. Ties with long names, and the warning of a slip above long names.
- A write that stops halfway (by a limit on file size, standing in for a full disk), a sync that
  fails once or always, and a failed cut after it. Each time, the journal ended up with just the
  accepted keys.
- A folder renamed or removed while open, Ctrl-Z, four signals, and a pipe in place of the terminal.
- A count with a tie, declared by the program as it was at 2044834. It gives the same record with a
  fingerprint added, and the old record is kept.

Not tried: power cuts, a read-only folder, a real Mac, and how right-to-left names print.
