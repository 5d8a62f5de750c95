# Notes

## Open questions
- **May a refusal in the second pass name a later step?** Keying a ballot again after its recheck or
  ruling is refused with "Erase it first, under Recheck", or "Committee". That shows that its passes
  differed, or that it was doubtful, which bends rule 8. It stays, since the owner asked for
  refusals as before, and by then that ballot's second pass can't be changed.

## Rules that must always hold
1. **Every ballot is accounted for.** Valid, invalid and unsettled ballots add up to the number in
   the box.
2. **Nobody settles a ballot alone.** It counts only when two passes agree, a disagreement has been
   rechecked, or the committee has ruled. Only the committee settles a doubtful ballot.
3. **The seats go to the highest quotients,** compared as exact fractions.
4. **The program never breaks a tie.** A tie for the last seat goes to the committee.
5. **"No seat can move" is true,** however the unsettled ballots are settled.
6. **No result is final while a ballot is unsettled** or a tie is undecided, and a final result
   never changes.
7. **What the screen has accepted is saved,** even if the power fails.
8. **The second pass is blind.** While it's keyed, nothing on the screen tells what the first pass
   keyed, or whether the two agree.
9. **The program never destroys a FINAL record,** even if the power fails while it's saving.
10. **A FINAL record's fingerprint is that of the very journal that gave its result.**

## Other rules
- A count has 1 to 999,999 ballots, numbered from 1, and 1 to 999 seats. SPEC.md gives no limits.
  These keep a mistyped number from filling the memory.
- Lists need names that differ by more than case. They and the title can't change once the count
  has started.
- A list's name is shown whole beside its key, over more lines if need be. Elsewhere a long one may
  be cut, but not its number.
- While the Second pass step is open, the screen has no votes, seats, invalid or doubtful totals,
  balance line, sentence on the seats, or numbers for Recheck and Committee. The end of its pile
  says only that Enter goes on.
- One volunteer's doubt is a disagreement like any other. The recheck can mark the ballot doubtful.
- Each ballot goes through the steps in order, but a step needn't wait for the rest of the box.
- An entry can't change while its ballot has a later one. That has to be erased first.
- A wrong key, or one that can't be saved, stops the keying until Esc is pressed, so that later
  keys don't land on the wrong ballots. A paste, Tab and Shift-Tab are wrong keys, and so is Enter
  before the end of the pile.
- While `q` asks whether to quit, other keys count nothing, and a half-typed list number is dropped.
  At the end of a pile and on the result it quits at once, as Ctrl-C does anywhere.
- The alert for an entry that can't be saved asks for it to be checked at the next start, if the
  program ends before another key is saved. It all fits at 80 by 24.
- After a key, the cursor goes to the next ballot that has no entry for that step. Backspace
  reaches back only to when the step was opened.
- The committee has to give a doubtful ballot to a list, or rule it invalid.
- "Could move a seat" takes in every unsettled ballot, and making or breaking a tie counts as a
  move.
- That sentence goes on to name a list that needs the fewest votes to reach a seat. If several lists
  are equally close to losing that seat, it names them all.
- Seats go to lists, with no candidates or quota.
- A list with no votes gets no seat, and is in no tie. So with no valid ballot, no seat is given.
- The box can't be made smaller than the highest ballot that has an entry.
- The record is also saved when the result is declared, and whenever the program ends. Until the
  declaration it's marked PROVISIONAL. Its time is in UTC.
- Before `record.txt` is replaced by different text, it's kept as `record-N.txt`, with the lowest
  unused N from 1, unless its second line starts with PROVISIONAL. So a file that isn't recognized
  is kept too. If it can't be read or kept, it's left alone and the save fails.
- A FINAL record ends with the SHA-256 of the journal, up to and including the declaration's line
  ending, whichever version declared it. A PROVISIONAL record has none.
- A count can be open in only one window. If its journal is replaced or added to from elsewhere, no
  more keys are saved until the count is opened again.
- A last line of the journal that was cut short isn't counted, and each start gives an alert until
  the next entry replaces it. Such a line is no longer than one entry, and lacks its end or holds
  zeros or garbage, as after a crash. Any other line that can't be read, or breaks a rule, stops the
  program from opening the count, and the file is left alone.
- The exit code is 0 after `q`, 130 after Ctrl-C, and 1 if the count can't be opened or its record
  can't be saved.
