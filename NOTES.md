# Notes

## Rules that must always hold
1. **Every ballot is accounted for.** Valid, invalid and unsettled ballots add up to the number in
   the box.
2. **Nobody settles a ballot alone.** It counts only when two passes agree, a disagreement has been
   rechecked, or the committee has ruled. One volunteer's doubt is a disagreement like any other,
   and the recheck can mark the ballot doubtful. Only the committee settles a doubtful ballot, by
   giving it to a list or ruling it invalid.
3. **The second pass is blind.** While that step is open, nothing on the screen tells what the first
   pass keyed, or whether the two agree. So it has no votes, seats, other totals, sentence on the
   seats, warning of a slip, or numbers for Recheck and Committee, and the end of its pile says only
   that Enter goes on. The owner allows one exception: a refusal may name a later step.
4. **The seats go to the highest quotients,** compared as exact fractions. Once every list has
   candidates, a list has one quotient for each, and only the minimum moves a seat after that.
5. **The minimum is met** whenever lists with votes have enough marked candidates, and nobody steps
   back needlessly.
6. **Each candidate is saved as marked just when the line has a `*`, and never stands or is elected
   twice,** with names compared as README.md says. Elected people plus vacant seats equal the
   council's seats. The owner allows one exception: names that an earlier version saved as two
   people stay two.
7. **The program never breaks a tie.** A tie for a seat, for stepping back or for a freed seat goes
   to the committee.
8. **"Can't move a seat" is true.** The same people are elected, however the unsettled ballots are
   settled.
9. **No result is final while a ballot is unsettled** or a tie is undecided, and a final result
   never changes.
10. **What the screen has accepted is saved,** even if the power fails.
11. **The program never destroys a FINAL record,** even if the power fails while it's saving. Before
    `record.txt` is replaced by different text, it's kept as `record-N.txt`, with the lowest unused
    N from 1, unless its second line starts with PROVISIONAL. So a file that isn't recognized is
    kept too. If it can't be read or kept, it's left alone and the save fails.
12. **A FINAL record's fingerprint is that of the very journal that gave its result.** A PROVISIONAL
    record has none.
13. **A window never writes over another count's journal or record.** A count can be open in only
    one window, which saves no key and no record while its journal is missing, replaced or added to
    from elsewhere. What's left of its own failed or torn write is no such change. A journal is
    known by its bytes, so an exact copy counts as the same one.
14. **The warning that the passes are out of step appears only for a slip,** as README.md defines
    one. It names the right two ballots, and never changes an entry, a seat or the record.
15. **No Alt key or Ctrl-Z closes the editor, keys a ballot, answers a question or leaves the
    program.**

## Other rules

### Setting up
- A count has 1 to 999,999 ballots, numbered from 1, and 1 to 999 seats. SPEC.md gives no limits.
  These keep a mistyped number from filling the memory.
- The lists' names and the title can't change once the count has started.
- A name or a title that has only spaces and invisible characters is refused as blank.

### Keying
- Each ballot goes through the steps in order, but a step needn't wait for the rest of the box.
- After a key, the cursor goes to the next ballot that has no entry for that step. Backspace
  reaches back only to when the step was opened.
- A paste, Tab and Shift-Tab are wrong keys in a pile, and so is Enter before its end.
- A key that arrives within 50 ms of Esc is an Alt key, so a script has to pause after Esc. Two Escs
  that arrive at once are Alt-Esc.
- While `q` asks whether to quit, other keys count nothing, and a half-typed list number is dropped.
  Ctrl-C quits at once, anywhere.
- A list's name is shown whole beside its key, over more lines if need be. Elsewhere a long one may
  be cut, but not its number.
- A dialog may cover the warning of a slip.

### The sentence on the seats
- It goes on to name a list that needs the fewest votes to reach a seat. If several lists are
  equally close to losing that seat, it names them all.
- If a seat is vacant, it offers that to the first list with no votes, for one vote. With a minimum
  in effect no list is named, but "As it stands, there's a tie" is still said.

### Candidates and corrections
- Every `*` at the end of a candidate's line is part of the mark. The line number in a refusal
  counts empty lines too.
- A `*` in a name that an earlier version saved is ignored when names are compared. A list is
  compared with all the others when it's saved, so a repeat from then stops only the lists it's on.
- Saving a list with no names takes its candidates away.
- A correction withdraws the decisions on ties even if it changes nothing.
- The seats can't go below the minimum even while that isn't in effect.
- A seat that's filled from its own list uses up no quotient.

### Saving
- While a tie is open, the record's "Minimum" names nobody. With ballots unsettled and no tie, the
  record names people as the count stands.
- The record's time is in UTC.
- A last line of the journal that was cut short isn't counted, and each start gives an alert until
  the next entry replaces it. Such a line is no longer than one entry, and lacks its end or holds
  zeros or garbage, as after a crash. Any other line that can't be read, or breaks a rule, stops the
  program from opening the count, and the file is left alone.
- A list's candidates can be of any length, so the journal announces a long line's size in a line
  before it. Only that much can then be taken for a line that was cut short.
- The exit code is 0 after `q`, 130 after Ctrl-C, and 1 if the count can't be opened or its record
  isn't saved.
