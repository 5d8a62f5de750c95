# Notes

## Open questions
- **Does one volunteer's doubt send a ballot to the committee?** Here it doesn't, since it may be a
  slip of the finger. It's a disagreement like any other, and the recheck can mark it doubtful.
- **What if no ballot is valid?** Every list would tie at zero. Here no seat is given.
- **Do local election rules apply,** such as a quota for the minority gender, or a list with fewer
  candidates than seats? SPEC.md has none, so seats are shared among lists, and nobody is named.
- **Should the second pass hide whether it agrees?** Here the Recheck number and the votes change
  with each key, so a volunteer can press Backspace and try others until the passes match. The
  journal shows that, but the record doesn't. They could be hidden until the pass is over.
- **Should leaving a pile need a confirmation?** Here it doesn't, though Tab and `q` are next to
  `1`. After a slip onto Tab, the next keys go into the next step with no alert. A keypad with Num
  Lock off moves the cursor instead of voting, and its 5 is ignored.
- **Should a final result be sealed?** Here, changing one digit of a ruling in the journal gives a
  FINAL record with other seats and the same time. A fingerprint of the journal, printed on the
  signed record, would show that.
- **May `record.txt` always be replaced?** Here it is, even a FINAL one: by a new count in a folder
  whose journal is gone, or by a window whose journal has been replaced. The old one could be kept.
- **Is it enough to say "isn't counted" when the disk fails?** If it also refuses to remove the
  line, and the program ends before another key is saved, that entry counts at the next start. The
  alert could ask for it to be checked then.

## Rules that must always hold
1. **Every ballot is accounted for.** Valid, invalid and unsettled ballots add up to the number in
   the box.
2. **Nobody settles a ballot alone.** It counts only when two passes agree, a disagreement has been
   rechecked, or the committee has ruled. Only the committee settles a doubtful ballot.
3. **The seats go to the highest quotients,** compared as exact fractions.
4. **The program never breaks a tie.** A tie for the last seat goes to the committee.
5. **"No seat can move" is true,** however the unsettled ballots are settled.
6. **No result is final while a ballot is unsettled** or a tie is undecided, and a final result
   never changes.
7. **What the screen has accepted is saved,** even if the power fails.

## Other rules
- A count has 1 to 999,999 ballots, numbered from 1, and 1 to 999 seats. SPEC.md gives no limits.
  These keep a mistyped number from filling the memory.
- Lists need names that differ by more than case. They and the title can't change once the count
  has started.
- The second pass doesn't show the first pass's entries.
- Each ballot goes through the steps in order, but a step needn't wait for the rest of the box.
- An entry can't change while its ballot has a later one. That has to be erased first.
- A wrong key, or one that can't be saved, stops the keying until Esc is pressed, so that later
  keys don't land on the wrong ballots. A paste is a wrong key, and so is Enter before the end of
  the pile.
- After a key, the cursor goes to the next ballot that has no entry for that step. Backspace
  reaches back only to when the step was opened.
- The committee has to give a doubtful ballot to a list, or rule it invalid.
- "Could move a seat" takes in every unsettled ballot, and making or breaking a tie counts as a
  move.
- That sentence goes on to name a list that needs the fewest votes to reach a seat. If several lists
  are equally close to losing that seat, it names them all.
- A list with no votes gets no seat, and is in no tie.
- The box can't be made smaller than the highest ballot that has an entry.
- The record is also saved when the result is declared, and whenever the program ends. Until the
  declaration it's marked PROVISIONAL. Its time is in UTC.
- A count can be open in only one window. If its journal is replaced or added to from elsewhere, no
  more keys are saved until the count is opened again.
- A last line of the journal that was cut short isn't counted, and each start gives an alert until
  the next entry replaces it. Such a line is no longer than one entry, and lacks its end or holds
  zeros or garbage, as after a crash. Any other line that can't be read, or breaks a rule, stops the
  program from opening the count, and the file is left alone.
- The exit code is 0 after `q`, 130 after Ctrl-C, and 1 if the count can't be opened or its record
  can't be saved.
