# Reviews

## 2027-01-07, at 902ca76
Two bugs, both in how candidates' names are read. None was found in the ballots, the seats, the
warning of a slip or the saving.

### Bugs
Both start from this count: 5 ballots, 2 seats, the lists Shop Floor and Office, and `11122` in both
passes. Names were pasted after `c`, and the result was declared with `f` and `y`.

**1. An invisible character after the `*` loses the mark, and the wrong person is elected.**
- Input: Shop Floor has `Sam` and `Anna*`. Office has `Olaf` and `Bea*`, where a zero-width space
  (U+200B) follows Bea's `*`, as it can in text copied from a web page or a chat. The minimum is 1.
- Right: Sam and Bea are elected, or else the line is refused. The line shows a closing `*`, so Olaf
  steps back and rule 3 gives his seat to his own list's Bea. That's the result without the U+200B.
- Seen: no alert, and a FINAL record that elects Sam and Anna, so Office loses its only seat. The
  editor and the record both show `Bea*`, and the record says "A * marks the minority gender", so
  proofreading the names can't find it. U+FEFF, U+2060, U+00AD and U+FE0F lose the mark too.

**2. The same name is accepted twice, and that person is elected twice.**
- Input: Shop Floor has `Anna Meier`. Office has `Anna Meier` with a no-break space (U+00A0) between
  the words, as a word processor or a web page may give.
- Right: the second is refused. README.md says "No name can be there twice, on any list", and
  NOTES.md's rule 11 is "Nobody is elected twice".
- Seen: no alert, and a FINAL record that elects Anna Meier to both seats, on lines that look alike.
  It's the same with two spaces between the words, and with `Ayşe Yılmaz` and `Ayşe YILMAZ`, which
  differ only in case. Within one list, a repeat is also accepted if it has a leading U+FEFF, a
  trailing U+200B or a soft hyphen inside.

### For the owner to decide
Each was seen, and may be deliberate.
1. **"Can't move a seat" is said while a minimum is set but not yet in effect.** Take README.md's
   worked example's candidates, 3 seats, votes 13, 7 and 1, two doubtful ballots and a minimum of 1.
   Until Drivers' candidates are entered, those ballots "can't move a seat". After that they
   "COULD". A committee that rules first is told that its rulings don't matter, when they do.
2. **"COULD move a seat" can be said when the same people are elected anyway.** With those
   candidates, 2 seats, a minimum of 2, votes 1, 2 and 5 and one doubtful ballot, every ruling
   elects S3 and D2 with no tie. Only who wins under rule 1 and then steps back can change. The
   ticket on candidates asked for that, but the sentence doesn't say so.
3. **A journal that loses whole lines opens with no alert,** as README.md admits. Without its last
   line, a declared count is "not final" and open to changes again. The FINAL record beside it is
   moved to `record-1.txt`, and nothing on the screen says so. Should it?
4. **A mark that's nearly right is silently no mark:** `Dora (*)`, `*Eva`, `Fay*,`, or the
   look-alikes `＊` and `∗`. Nothing says how many candidates were read as marked.
5. **A half-typed list number outlives Esc, and `g` with Esc.** With 12 lists, `1`, Esc and `03` key
   a vote for list 10, and start the next ballot with `3`. A wrong key or `q` would drop the `1`.
6. **A key after the journal was removed leaves an empty journal.** The key is rightly refused, but
   the next start says "line 1 of journal.jsonl is damaged", and not that the journal is gone.

The owner has already accepted that the warning misses two skipped papers, and a slip among sorted
papers. It does miss both. NOTES.md has the open question on hiding it in the second pass.

### What was tried
All of it was on the built program, in a terminal.
- 4,000 random counts of 1 to 6 lists, with short lists, minimums and ties, against a model written
  from README.md: who is elected, steps back and comes in, and COULD or can't. None differed.
- A journal cut at every byte, edited in place or removed while open, or reached through a link. Two
  windows on one count, odd folder names, and closing the terminal.
- A tie of 24 lists, long names, screens from 1 by 1 to 300 by 100, and odd text in pasted names.
- 999,999 disputed ballots (1 s to open, 0.1 s a key), 10,000 keys in one burst, 5,000 pasted
  candidates and 300 lists.

Not tried: power cuts, a full disk, a read-only folder, and a keypad without Num Lock.
