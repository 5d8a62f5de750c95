# Count the Council Ballots
A full-screen terminal program for the hand count of a works council election. Volunteers key each
numbered ballot twice, disagreements are looked at again, and the committee rules on the doubtful
ones, while the screen shows whether those could move a seat. Seats go to the highest quotients
(D'Hondt's method).

Build it with `stet release`, and name a folder for the count:

    out/main harbor

A new folder starts with a form. Each key is saved before it counts, so you can stop at any time,
and the same command carries on. The folder holds `journal.jsonl`, which has every entry and
correction, and `record.txt`, the count record to print and sign. Before a FINAL record is replaced
by different text, it's kept as `record-1.txt`, or `record-2.txt` and so on.

## A count in a minute
1. Fill in the form: `Harbor Works`, `6` ballots, `2` seats, and the lists `Shop Floor` and
   `Office`, on a line each. Press Tab and Enter.
2. **First pass:** type `1121xd`, and Enter.
3. **Second pass:** type `1122xd`, and Enter. Until then, the screen hides whether you agree.
4. **Recheck:** the passes differ on ballot 4. Type `1`, and Enter.
5. **Committee:** ballot 6 is doubtful, and could move a seat. Type `2`, and Enter.
6. **Result:** each list has one seat. Type `f` and `y` to declare that final, then Enter and `q`.

## Keys
| Key | What it does |
|-|-|
| `1`, `2`, … | A vote for that list. With ten lists or more, type `01`, `02` and so on |
| `x`, `d` | Invalid, or doubtful |
| Backspace | Takes back the last key |
| ↑ ↓ Home End, `g` | Moves to another ballot, to key it again. `g` asks for its number |
| Delete | Erases this step's entry for the ballot |
| Enter | At the end of a pile, goes to the next work |
| ← → | Opens another step, or the result |
| Page Up, Page Down | Scrolls the lists, if they don't all fit |
| `t`, `f`, `s` | On the result: decides a tie, declares it final, or saves the record |
| `b`, `n` | On the result: corrects the number in the box, or the number of seats |
| `q` | Quits. On a ballot it asks first: `y` quits, and Esc goes back |

In the Seats column, `+?` marks a list that's tied for one more.

A keypad needs Num Lock on. Without it, its keys move the cursor or change the step, with no alert.
The second pass shows no totals, but nothing stops a volunteer from opening another step to look.

## Checking the fingerprint
A FINAL record ends with the SHA-256 of the journal that gave its result. To check a journal against
the signed paper, run this in the count's folder, and compare all 64 digits:

    sha256sum journal.jsonl

Go by the paper, since `record.txt` is written afresh from whatever journal is opened. The
fingerprint covers the journal up to and including the declaration's line ending. If a line that was
cut short follows that, leave it out:

    sed '/"declare_final":/q' journal.jsonl | sha256sum

## What's proved
The proofs suppose that memory doesn't run out, and that the disk keeps what it has synced.

**Ballots**
- Valid, invalid and unsettled ballots add up to the number in the box, and each list's votes are
  just the ballots that were settled for it.
- A ballot is settled exactly when both passes agree on a list or on "invalid", when a recheck says
  so after they differed, or when the committee rules on one that was found doubtful.
- Until the result is final, an entry is accepted exactly when its ballot and list exist, the
  earlier entries call for its step, the ballot has no later entry, and it isn't a doubt given as a
  ruling. So the step that a ballot awaits can always be keyed. An entry changes no other entry.
- Until then too, the seats can always be corrected, and so can the box unless that would drop an
  entry. The new number is the one that was asked for, and no entry, name or other number changes.

**Seats**
- If any ballot is valid, every seat is either won or tied. A seat that's won has an exact quotient
  above all those that didn't win, and the tied lists are just those with the highest one left.
- A decision on a tie is accepted exactly when every ballot is settled, the result isn't final, and
  it gives out just the tied seats, to different tied lists. Any later entry or correction withdraws
  it.
- A final result with a valid ballot gives out exactly the council's seats, the committee's tied
  seats included. However a tie is decided, no quotient with a seat is below one without, a list
  with more votes never has fewer seats, and a list with no votes has none.
- A result can be declared final exactly when no ballot is unsettled and no tie is undecided. After
  that, the count never changes.

**What users read**
- While a ballot is unsettled, the sentence for the screen and the record opens with how many are,
  and says either "COULD move a seat" or "can't move a seat". If it says "can't", no list's seats
  change and no tie arises, whatever becomes of those ballots. That holds while the settled ballots,
  the box and the number of seats aren't corrected.
- The quotients that are chosen for the record's table are those that got a seat, and the best that
  didn't for each list with a vote. They're in order from the highest, with all the seats first.

**Saving**
- An action counts only after its own line has been added to the folder's journal and then synced.
  One that's refused isn't written, and one that fails doesn't change the open count. Only the rules
  above or a file error can make it fail.
- Opening a count writes back all that it read from the journal, and so removes nothing.
- `record.txt` is written only after it was found missing, was read and had PROVISIONAL at the start
  of its second line, or had all its bytes saved in a new file. Only the journal's and the record's
  code writes a file. This doesn't cover another program that changes the record during the save.

## What's only tested
- That "COULD move a seat" is never a false alarm, and the rest of that sentence, about the closest
  list. Both are compared with trying the votes out, in small counts of three lists.
- That the sentence, its color, and each list's votes and seats reach the screen.
- The record's text. That includes writing out its seats and quotients, each just once, numbered and
  as an exact fraction. Those two tables are compared with a model, in small counts with each
  decision on a tie, and in a count of the largest size.
- That the journal reads back as the same count, after a kill, a power cut, a failed sync or a full
  disk too. That includes telling a torn last line from other damage, and never cutting off an entry
  that was added from elsewhere.
- That a FINAL record survives a power cut or a disk error at each point of a save, which number
  it's kept under, and that a provisional or unchanged record isn't kept.
- That the fingerprint is that of the journal that gave the result, even after a failed write or
  when the file has been replaced.
- That the second pass looks the same, whatever the first keyed. The exception is keying a ballot
  again after its recheck or ruling, where the refusal names that step.
- That each list's name can be read whole by its key, and that the alert for an entry that isn't
  saved fits at 80 by 24.
- The form, the keys, which action each key asks for, and the reason that's given for a refusal.

A journal is checked against the rules each time it's opened. The program doesn't notice an edit
that keeps to them, or the loss of whole lines from its end. Checking the fingerprint shows either,
but only if it came after the declaration. If the disk fails a write and also its removal, a key
that was shown as not counted can be there when the count is next opened, as the alert warns. The
program can't tell who is at the keyboard.
