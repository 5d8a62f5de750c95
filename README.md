# Count the Council Ballots
A full-screen terminal program for the hand count of a works council election. Volunteers key each
numbered ballot twice, disagreements are looked at again, and the committee rules on the doubtful
ones, while the screen shows whether those could move a seat. Seats go to the highest quotients
(D'Hondt's method). With the candidates entered, it also names who is elected.

Build it with `stet release`, and name a folder for the count:

    out/main harbor

A new folder starts with a form. Each key is saved before it counts, so you can stop at any time,
and the same command carries on. The folder holds `journal.jsonl`, which has every entry and
correction, and `record.txt`, the count record to print and sign. Before a FINAL record is replaced
by different text, it's kept as `record-1.txt`, or `record-2.txt` and so on.

Quit before you rename or move the folder. If it no longer holds the journal as a window left it,
that window refuses keys and writes nothing there, and says that its record wasn't saved.

## A count in a minute
1. Fill in the form: `Harbor Works`, `6` ballots, `2` seats, and the lists `Shop Floor` and
   `Office`, on a line each. Press Tab and Enter.
2. **First pass:** type `1121xd`, and Enter.
3. **Second pass:** type `1122xd`, and Enter. Until then, the screen hides whether you agree.
4. **Recheck:** the passes differ on ballot 4. Type `1`, and Enter.
5. **Committee:** ballot 6 is doubtful, and could move a seat. Type `2`, and Enter.
6. **Result:** each list has one seat. Type `f` and `y` to declare that final, then Enter and `q`.

## When the passes are out of step
If two papers stick together, or one is keyed twice, every later key lands on the wrong ballot. A
yellow line under the steps then says:

    The passes may be out of step from ballot 4 to ballot 11.

Many of those rechecks may be one mistake, and the ballots between them may agree only by luck. The
line stops no key, changes nothing and isn't in the record. **It's hidden during the second pass,**
which is blind. To learn of it early, have someone else open Recheck now and then.

**What to do**
1. Compare the papers with both passes, starting a few before the first number, since the mistake
   can be earlier. That shows which pass slipped. It may also run on past the last number.
2. In that pass, erase the entries that are out of step: `g` and the first one's number, and then
   Delete and ↓ for each. A later entry has to go first, so erase any rulings and rechecks of those
   ballots before that, and if the first pass slipped, their second pass too.
3. Go back with `g`, and key those papers again.

Rechecking the ballots one by one also ends the warning, but doesn't bring up those that agreed by
luck.

**It's a guess.** It can miss a slip of two papers at once, or one among papers sorted by list, and
ordinary mistakes can happen to look like one.

It looks for an unbroken stretch of ballots, as long as it can be made, in which each second-pass
entry equals the next ballot's first-pass entry, or each equals the previous ballot's. Invalid and
doubtful are entries like any other, and a missing entry equals nothing. The stretch is a *slip* if
the passes differ on at least four of its ballots, and one of those still awaits its recheck. The
numbers are the first and last on which they differ, rechecked or not. Of several slips, it names
the one with the lowest first number, and then the highest last.

## Who is elected
**Committees: check these rules against your own election rules before you rely on the result.**
Yours may differ, above all on short lists, on who steps back and on ties.

On the result, `c` and a list's number open its candidates. Type or paste one name a line, in ballot
order, with a closing `*` for the minority gender. Tab and Enter save them, and Esc cancels. No name
can be there twice, on any list. `m` sets the minority gender's minimum of seats.

Spaces and invisible characters (those that Unicode calls default ignorable) among and after the
closing stars are ignored. A line with a `*` anywhere else is refused. **Look-alikes such as `＊` and
`∗` aren't marks,** but part of the name.

Names are shown as typed. When they're compared, case and invisible characters are ignored, any run
of spaces of any kind is one space, and i, I, ı and İ are one letter. Other accents count, however
they were typed. The lists' names in the form are compared in the same way. **Any other spelling
counts as a different person,** so check that `Anna Meier` isn't also there as `A. Meier`. Two
people with one name need something added to tell them apart, as in `Anna Meier (Stores)`.

A count from before these rules keeps its people and marks, even a name that's there twice or a `*`
that wasn't read as a mark. The rules apply to each list when it's next saved.

The candidates and the minimum take effect once every list has a candidate, and until then they stop
the result from being declared. A count with neither just shares the seats among the lists. Lists
with no votes take no part.

1. **Seats.** A list's first candidate has its votes divided by 1, the second by 2, and so on, with
   no further quotients. The highest are elected. Seats left over stay vacant.
2. **Stepping back.** For each marked person missing from the minimum, one unmarked winner steps
   back, lowest quotient first. No more step back than there are unelected marked candidates.
3. **Filling.** Each freed seat goes to its own list's first unelected marked candidate. Those still
   free go one by one to the highest unused quotient among lists that still have such a candidate,
   electing the first. A quotient that won under rule 1 stays used.

Where equal quotients straddle the cut in a rule, the committee chooses among those lists. `t` takes
one tie at a time, and says what being chosen means: under rule 2, it's stepping back. Once all are
decided it starts over, and a new decision withdraws the later ones. Any correction withdraws them
all. While a tie is open, nobody is named as elected, and the seats shown are rule 1's.

### A worked example
There are 3 seats, and the minimum is 2.

| List | Votes | Candidates and their quotients |
|-|-|-|
| Shop Floor | 10 | `S1` 10, `S2` 5, `S3*` 3 1/3, `S4*` 2 1/2 |
| Office | 7 | `O1` 7, `O2` 3 1/2 |
| Drivers | 4 | `D1` 4, `D2*` 2 |

1. S1 (10), O1 (7) and S2 (5) have the highest quotients. None of them is marked.
2. Two marked people are missing, so S2 and O1 step back.
3. S2's seat goes to S3, of the same list. Office has nobody marked, so O1's goes to the highest
   unused quotient. Drivers' 4 / 1 beats Shop Floor's 10 / 3, and elects D2.

S1, S3 and D2 are elected, and the seats read 2, 0 and 1. S2, S4, O1, O2 and D1 stand in.

## Keys
| Key | What it does |
|-|-|
| `1`, `2`, … | A vote for that list. With ten lists or more, type `01`, `02` and so on |
| `x`, `d` | Invalid, or doubtful |
| Backspace | Takes back the last key |
| ↑ ↓ Home End, `g` | Moves to another ballot, to key it again. `g` asks for its number |
| Delete | Erases this step's entry for the ballot |
| Enter | At the end of a pile, goes to the next work |
| ← → | Opens another step, or the result |
| Page Up, Page Down | Scrolls the lists, if they don't all fit |
| `t`, `f`, `s` | On the result: decides a tie, declares it final, or saves the record |
| `b`, `n` | On the result: corrects the number in the box, or the number of seats |
| `c`, `m` | On the result: edits a list's candidates, or sets the minimum |
| `q` | Quits. On a ballot it asks first: `y` quits, and Esc goes back |

In a pile, Ctrl-Z and the Alt keys are wrong keys. In a text field, some Alt keys edit: Alt-B and
Alt-F move by a word, and Alt-Backspace and Alt-D cut one. Otherwise these keys do nothing.

In the Seats column, `+?` marks a list that's tied for one more.

A keypad needs Num Lock on. Without it, its keys move the cursor or change the step, with no alert.
The second pass shows no totals, but nothing stops a volunteer from opening another step to look.

## Checking the fingerprint
A FINAL record ends with the SHA-256 of the journal that gave its result. To check a journal against
the signed paper, run this in the count's folder, and compare all 64 digits:

    sha256sum journal.jsonl

Go by the paper, since `record.txt` is written afresh from whatever journal is opened. The
fingerprint covers the journal up to and including the declaration's line ending. If a line that was
cut short follows that, leave it out:

    sed '/"declare_final":/q' journal.jsonl | sha256sum

## What's proved
The proofs suppose that memory doesn't run out, and that the disk keeps what it has synced.

They also take it from the program which names are the same, and that's only tested. A name that's
spelled in two ways counts as two people, who could both be elected.

**Ballots**
- Valid, invalid and unsettled ballots add up to the number in the box, and each list's votes are
  just the ballots that were settled for it.
- A ballot is settled exactly when both passes agree on a list or on "invalid", when a recheck says
  so after they differed, or when the committee rules on one that was found doubtful.
- Until the result is final, an entry is accepted exactly when its ballot and list exist, the
  earlier entries call for its step, the ballot has no later entry, and it isn't a doubt given as a
  ruling. So the step that a ballot awaits can always be keyed. An entry changes no other entry.
- Until the result is final, a correction is refused exactly when it would put the minimum above the
  seats, drop an entry from the box, or enter a name twice or for a list that doesn't exist. It sets
  just what was asked for, and changes no entry, other name or other number.

**Seats**
- Under rule 1, every seat is won, tied or vacant, and it's vacant only if no list with votes has a
  quotient left. A seat that's won has an exact quotient above all those that didn't win, and the
  tied lists are just those with the highest one left.
- A decision on the tie that's offered is accepted exactly when every ballot is settled, the result
  isn't final, and it names the right number of different tied lists. Any later entry or correction
  withdraws every decision.
- In a final result, the lists' seats and the vacant ones add up to the council's.
- However a tie is decided, a list with no votes has no seat. Under rule 1, no quotient with a seat
  is below one without, and a list with more votes has fewer seats only if it has nobody left.
- A result can be declared final exactly when no ballot is unsettled, no tie is undecided, and
  either every list has a candidate or there are no candidates and no minimum. After that, the count
  accepts no change. That it's still final when reopened is only tested.

**People**
- If the editor's text is accepted, each line that isn't empty gives one candidate, in order, who is
  marked just when that line has a `*`. No `*` is left in a name.
- A list is saved only if none of its names is there twice, or on another list.
- Once every list has a candidate and no tie is open, people are elected by the three rules above.
  Until then nobody is.
- Each candidate is either elected or not, just once, and elected people plus vacant seats equal the
  council's seats.
- The minimum is met whenever the lists with votes have enough marked candidates, and otherwise all
  of those are elected. Just as many people step back as that takes.

**What users read**
- While a ballot is unsettled, the sentence for the screen and the record opens with how many are,
  and says either "COULD move a seat" or "can't move a seat". If it says "can't", the same people
  are elected, no list's seats change and no tie arises, whatever becomes of those ballots.
  Entering candidates or a minimum afterwards, or any other correction, can make those ballots
  matter after all. So enter every list's candidates and the minimum before you rely on "can't".
- The quotients that are chosen for the record's table are those that got a seat under rule 1, and
  the best that didn't for each list with a vote and a quotient left. They're in order from the
  highest, with all the seats first.

**The warning of a slip**
- A slip is found exactly when there is one, as defined above, and the two ballots are those of the
  right slip. At least one ballot from the first to the last awaits its recheck.
- The code that draws the warning writes that sentence with those two numbers, just when a slip is
  found and the second pass isn't open. It can only read the count, and nothing else looks for a
  slip, so no entry, seat or record depends on one.

**Saving**
- An action counts only after its own line has been added to the folder's journal and then synced.
  One that's refused isn't written, and one that fails doesn't change the open count. Only the rules
  above or a file error can make it fail.
- Opening a count removes nothing from its journal.
- A record is written only once the folder's journal has been read, and is as this window left it.
  So is an entry, unless the file is found unchanged since the last one. This doesn't cover a folder
  that's swapped between that check and the write.
- An existing `record.txt` is replaced only if its second line starts with PROVISIONAL, or once all
  of it has been saved in a new file. This doesn't cover another program that changes the record
  during the save. Only the journal's and the record's code writes a file.

## What's only tested
- That "COULD move a seat" is said only if the ballots could change who is chosen under one of the
  three rules, or make or break a tie. With a minimum, the same people may still be elected in the
  end. This and the rest of the sentence, about the closest list, are compared with trying the votes
  out, in small counts of three lists.
- Which lines of candidates are refused, that a name is kept as it was typed, and which spellings
  count as the same name. That a count from before the rules for names keeps its record.
- That `t` offers each open tie in turn, and that a decision withdraws the later ones.
- That the record names the people who were worked out, which is compared with a model, and what it
  says under "Minimum" and "Tie". That a count from before there were candidates keeps its record.
- That the sentence, its color, and each list's votes and seats reach the screen.
- That the warning of a slip reaches the screen, in yellow and under the steps, that it fits at 80
  by 24 and stops no key, and that it's back when the count is reopened.
- The record's text. That includes writing out its seats and quotients, each just once, numbered and
  as an exact fraction. Those two tables are compared with a model, in small counts with each
  decision on a tie, and in a count of the largest size.
- That the journal reads back as the same count, after a kill, a power cut, a failed sync or a full
  disk too. That includes telling a torn last line from other damage, and never cutting off an entry
  that was added from elsewhere.
- That a FINAL record survives a power cut or a disk error at each point of a save, which number
  it's kept under, and that a provisional or unchanged record isn't kept.
- That the fingerprint is that of the journal that gave the result, even after a failed write or
  when the file has been replaced.
- That a window whose journal is missing or has changed says so, and leaves no empty journal.
- That the second pass looks the same, whatever the first keyed. The exception is keying a ballot
  again after its recheck or ruling, where the refusal names that step.
- That each list's name can be read whole by its key, and that the alert for an entry that isn't
  saved fits at 80 by 24.
- That no Alt key or Ctrl-Z closes the editor, keys a ballot, answers a question or leaves the
  program. Their bytes are tried on every kind of screen.
- The form, the keys, which action each key asks for, and the reason that's given for a refusal.

A journal is checked against the rules each time it's opened. The program doesn't notice an edit
that keeps to them, or the loss of whole lines from its end. Checking the fingerprint shows either,
but only if it came after the declaration. If the disk fails a write and also its removal, a key
that was shown as not counted can be there when the count is next opened, as the alert warns. The
program can't tell who is at the keyboard.
