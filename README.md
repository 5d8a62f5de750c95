# Count the Council Ballots
This is a full-screen terminal program for the hand count of a works council election. Volunteers
key each numbered ballot twice, and look again wherever the two passes differ. The committee then
rules on the doubtful ballots, while the screen shows whether those could move a seat. The program
shares the seats by the highest quotients (D'Hondt's method), names who is elected if the candidates
have been entered, and saves a record to print and sign.

Volunteers need [Running a count](#running-a-count). The committee should read
[Who is elected](#who-is-elected) before the day.

## Running a count
Build the program, and start it with the name of a folder for the count:

    stet release
    out/main harbor

A new folder starts with a form. Each key is saved before it counts, so you can stop at any time,
and `out/main harbor` carries on where you were.

### A count in a minute
1. **The form:** type `Harbor Works`, `6` ballots, `2` seats and the list `Shop Floor`, with Enter
   after each. Type the second list, `Office`, and press Tab and Enter.
2. **First pass:** type `1121xd`, one key for each ballot, and press Enter.
3. **Second pass:** type `1122xd`, and press Enter. Until then, the screen hides whether you agree.
4. **Recheck:** the passes differ on ballot 4. Type `1`, and press Enter.
5. **Committee:** ballot 6 is doubtful, and could move a seat. Type `2`, and press Enter.
6. **Result:** each list has one seat. Type `f` and `y` to declare that final, then Enter and `q`.

The record is now in `harbor/record.txt`.

### Keys
| Key | What it does |
|-|-|
| `1`, `2`, … | Counts a vote for that list. With ten lists or more, type `01`, `02` and so on |
| `x`, `d` | Marks the ballot invalid, or doubtful |
| Backspace | Takes back the last key |
| ↑ ↓ Home End, `g` | Moves to another ballot, to key it again. `g` asks for its number |
| Delete | Erases this step's entry for the ballot |
| Enter | At the end of a pile, goes to the next work |
| ← → | Opens another step, or the result |
| Page Up, Page Down | Scrolls the lists, if they don't all fit |
| `t`, `f`, `s` | On the result: decides a tie, declares it final, or saves the record |
| `b`, `n` | On the result: corrects the number in the box, or the number of seats |
| `c`, `m` | On the result: edits a list's candidates, or sets the minority gender's minimum |
| `q` | Quits. On a ballot it asks first: `y` quits, and Esc goes back |

**A keypad needs Num Lock on.** Without it, its keys move the cursor or change the step, with no
alert.

A wrong key, or one that can't be saved, stops the keying until you press Esc, so that later keys
don't land on the wrong ballots. In a pile, Ctrl-Z and the Alt keys are wrong keys. In a text field,
Alt-B and Alt-F move by a word, and Alt-Backspace and Alt-D cut one. Otherwise they do nothing.

An entry can't change while its ballot has one from a later step, so erase that first. In the same
way, the box can't be made smaller than the highest ballot that has an entry.

### Reading the screen
While ballots are unsettled, a sentence says whether they "COULD move a seat" or "can't". Making or
breaking a tie counts as a move. **Enter every list's candidates and the minimum before you rely on
"can't",** since those, or any other correction, can make the ballots matter after all. With a
minimum, "COULD" may be said although the same people would be elected in the end.

In the Seats column, `+?` marks a list that's tied for one more.

### Entering the candidates
On the result, press `c`, a list's number and Enter. Type or paste one name a line, in ballot order,
with a closing `*` for the minority gender. Tab and Enter save the names, and Esc cancels. Then set
that gender's minimum of seats with `m`.

No name can be there twice, on any list. Two people with one name need something added to tell them
apart, as in `Anna Meier (Stores)`.

### When the passes are out of step
If two papers stick together, or one is keyed twice, every later key lands on the wrong ballot. A
yellow line under the steps then says:

    The passes may be out of step from ballot 4 to ballot 11.

Many of those rechecks may be one mistake, and the ballots between them may agree only by luck. The
line stops no key, changes nothing and isn't in the record. **It's hidden during the second pass,**
which is blind. To learn of it early, have someone else open Recheck now and then.

1. Compare the papers with both passes, starting a few before the first number, since the mistake
   can be earlier. That shows which pass slipped. It may also run on past the last number.
2. In that pass, erase the entries that are out of step: press `g` and the first one's number, and
   then Delete and ↓ for each. Erase any rulings and rechecks of those ballots before that, and if
   the first pass slipped, their second pass too.
3. Go back with `g`, and key those papers again.

Rechecking the ballots one by one also ends the warning, but doesn't bring up those that agreed by
luck. **The warning is a guess.** It can miss a slip of two papers at once, or one among papers
sorted by list, and ordinary mistakes can happen to look like one.

### The count's folder
`journal.jsonl` has every entry and correction. `record.txt` is the count record, which is saved
when you press `s`, declare the result or leave the program. It's marked PROVISIONAL until the
declaration, and then FINAL. Before a FINAL record is replaced by different text, it's kept as
`record-1.txt`, or `record-2.txt` and so on.

Quit before you rename or move the folder. If it no longer holds the journal as a window left it,
that window refuses keys, writes nothing there, and says that its record wasn't saved.

## For the committee

### Who is elected
**Check these rules against your own election rules before you rely on the result.** Yours may
differ, above all on short lists, on who steps back and on ties.

The candidates and the minimum take effect once every list has a candidate, and until then they stop
the result from being declared. A count with neither just shares the seats among the lists. A list
with no votes gets no seat and is in no tie, so with no valid ballot, no seat is given.

1. **Winning.** A list's first candidate has its votes divided by 1, the second by 2, and so on,
   with no further quotients. The highest are elected. Seats left over stay vacant.
2. **Stepping back.** For each marked person missing from the minimum, one unmarked winner steps
   back, lowest quotient first. No more step back than there are unelected marked candidates.
3. **Filling.** Each freed seat goes to its own list's first unelected marked candidate. Those still
   free go one by one to the highest unused quotient among lists that still have such a candidate,
   electing the first. A quotient that won under rule 1 stays used.

Where equal quotients straddle the cut in a rule, the committee chooses among those lists. `t` takes
one tie at a time, and says what being chosen means: under rule 2, it's stepping back. Once all are
decided it starts over, and a new decision withdraws the later ones. Any correction withdraws them
all. While a tie is open, nobody is named as elected, and the seats shown are rule 1's.

### A worked example
There are 3 seats, and the minimum is 2.

| List | Votes | Candidates and their quotients |
|-|-|-|
| Shop Floor | 10 | `S1` 10, `S2` 5, `S3*` 3 1/3, `S4*` 2 1/2 |
| Office | 7 | `O1` 7, `O2` 3 1/2 |
| Drivers | 4 | `D1` 4, `D2*` 2 |

1. S1 (10), O1 (7) and S2 (5) have the highest quotients. None of them is marked.
2. Two marked people are missing, so S2 and O1 step back.
3. S2's seat goes to S3, of the same list. Office has nobody marked, so O1's goes to the highest
   unused quotient. Drivers' 4 / 1 beats Shop Floor's 10 / 3, and elects D2.

S1, S3 and D2 are elected, and the seats read 2, 0 and 1. S2, S4, O1, O2 and D1 stand in.

### How names are read
Spaces and invisible characters (those that Unicode calls default ignorable) among and after the
closing stars are ignored. A line with a `*` anywhere else is refused. **Look-alikes such as `＊` and
`∗` aren't marks,** but part of the name.

Names are shown as typed. When they're compared, case and invisible characters are ignored, any run
of spaces of any kind is one space, and i, I, ı and İ are one letter. Other accents count, however
they were typed. The lists' names in the form are compared in the same way. **Any other spelling
counts as a different person,** who could be elected too, so check that `Anna Meier` isn't also
there as `A. Meier`.

A count from before these rules keeps its people and marks, even a name that's there twice or a `*`
that wasn't read as a mark. The rules apply to each list when it's next saved.

### What counts as a slip
The program looks for an unbroken stretch of ballots, as long as it can be made, in which each
second-pass entry equals the next ballot's first-pass entry, or each equals the previous ballot's.
Invalid and doubtful are entries like any other, and a missing entry equals nothing. The stretch is
a *slip* if the passes differ on at least four of its ballots, and one of those still awaits its
recheck. The warning gives the first and last on which they differ, rechecked or not. Of several
slips, it names the one with the lowest first number, and then the highest last.

### Checking the fingerprint
A FINAL record ends with the SHA-256 of the journal that gave its result. To check a journal against
the signed paper, run this in the count's folder, and compare all 64 digits:

    sha256sum journal.jsonl

Go by the paper, since `record.txt` is written afresh from whatever journal is opened. The
fingerprint covers the journal up to and including the declaration's line ending. If a line that was
cut short follows that, leave it out:

    sed '/"declare_final":/q' journal.jsonl | sha256sum

### What the program can't prevent
- It can't tell who is at the keyboard, and nothing stops a volunteer in the second pass from
  opening another step to see the totals.
- It checks a journal against the rules each time it's opened, but doesn't notice an edit that keeps
  to them, or the loss of whole lines from its end. The fingerprint shows either, but only if it
  came after the declaration.
- If the disk fails a write and also its removal, a key that was shown as not counted can be there
  when the count is next opened. The alert asks you to check that entry.
- It doesn't notice a folder that's swapped between its check of the journal and a write, or another
  program that changes the record during a save.

## What's proved, and what's only tested
What's proved holds for every count, so long as memory doesn't run out and the disk keeps what it
has synced. What's only tested has been tried on examples. `stet prove` checks the proofs, and
`stet test --scripts` runs the tests.

### Ballots
It's proved that valid, invalid and unsettled ballots add up to the number in the box, and that each
list's votes are just the ballots that were settled for it. A ballot is settled only by two passes
that agree, by a recheck after they differed, or by a ruling on one that was found doubtful. Until
the result is final, the step that a ballot awaits can always be keyed, and an entry or a correction
is refused only if it breaks a rule. It changes no other entry, name or number.

The form, the keys and the reasons given for a refusal are only tested. So is the blindness of the
second pass, whose one exception is that keying a ballot again after its recheck or ruling brings a
refusal that names that step. Ctrl-Z and the Alt keys are tried on every kind of screen.

### Seats and people
It's proved that the seats and the people follow the three rules above, with exact fractions, and
that only the committee breaks a tie, by choosing the right number of tied lists once every ballot
is settled. Any later entry or correction withdraws its decisions. Each candidate is elected at most
once, and elected people plus vacant seats equal the council's seats. The minimum is met as far as
the lists with votes have marked candidates, and just as many people step back as that takes.

It's also proved that a result can be declared exactly when no ballot is unsettled, no tie is
undecided and no candidates are lacking, and that the count then accepts no change.

That `t` offers each open tie in turn, and that a decision withdraws the later ones, is only tested.

### Names
It's proved that each line of an accepted list that isn't empty gives one candidate, who is marked
just when the line has a `*`, and that no `*` is left in a name. A list is saved only if none of its
names is there twice, or on another list.

Which spellings count as the same name is only tested, and the proofs take that from the program.
Which lines are refused, and that a name is kept as it was typed, are only tested too.

### The screen and the record
It's proved that the sentence on the seats gives the right number of unsettled ballots, and that
"can't move a seat" is true: whatever becomes of those ballots, the same people are elected, no
list's seats change and no tie arises. The quotients for the record's table are proved to be rule
1's winners and each list's best that lost, from the highest down. A slip is proved to be found
exactly when there is one, with the right two ballots. Its warning is drawn just when the second
pass isn't open, and no entry, seat or record depends on it.

That "COULD" is said only if the ballots could change who is chosen under one of the rules, or make
or break a tie, is only tested, in small counts of three lists. So is the rest of that sentence,
about the closest list. The record's text is only tested, and its seats, quotients and people are
compared with a separate, slow calculation. Tests also show that the votes, seats, sentences and
colors reach the screen, and that names, warnings and alerts can be read at 80 by 24.

### Saving
It's proved that an entry or a correction counts only after its own line has been added to the
journal and synced. One that's refused isn't written, and one that fails doesn't change the open
count. Opening a count removes nothing from its journal. A record or an entry is written only once
the journal has been found to be as this window left it. An existing `record.txt` is replaced only
if its second line starts with PROVISIONAL, or once all of it has been kept in a new file.

Reading a journal back is only tested, also after a kill, a power cut, a failed sync or a full disk.
That covers a final result staying final, telling a torn last line from other damage, and counts
from earlier versions keeping their records. Only tests show that a FINAL record survives a failure
during a save, which number it's kept under, that its fingerprint is that of the right journal, and
that a window says so when its journal is gone.
