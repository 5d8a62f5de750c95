# Count the Council Ballots
A full-screen terminal program for the hand count of a works council election. Volunteers key each
numbered ballot twice, disagreements are looked at again, and the committee rules on the doubtful
ones, while the screen shows whether those could move a seat. Seats go to the highest quotients
(D'Hondt's method).

Build it with `stet release`, and name a folder for the count:

    out/main harbor

A new folder starts with a form. Each key is saved before it counts, so you can stop at any time,
and the same command carries on. The folder holds `journal.jsonl`, which has every entry and
correction, and `record.txt`, the count record to print and sign.

## A count in a minute
1. Fill in the form: `Harbor Works`, `6` ballots, `2` seats, and the lists `Shop Floor` and
   `Office`, on a line each. Press Tab and Enter.
2. **First pass:** type `1121xd`, and Enter.
3. **Second pass:** type `1122xd`, and Enter.
4. **Recheck:** the passes differ on ballot 4. Type `1`, and Enter.
5. **Committee:** ballot 6 is doubtful, and could move a seat. Type `2`, and Enter.
6. **Result:** each list has one seat. Type `f` and `y` to declare that final, then Enter and `q`.

## Keys
| Key | What it does |
|-|-|
| `1`, `2`, … | A vote for that list. With ten lists or more, type `01`, `02` and so on |
| `x`, `d` | Invalid, or doubtful |
| Backspace | Takes back the last key |
| ↑ ↓ Home End, `g` | Moves to another ballot, to key it again. `g` asks for its number |
| Delete | Erases this step's entry for the ballot |
| Enter | At the end of a pile, goes to the next work |
| ← → Tab | Opens another step, or the result |
| Page Up, Page Down | Scrolls the lists, if they don't all fit |
| `t`, `f`, `s` | On the result: decides a tie, declares it final, or saves the record |
| `b`, `n` | On the result: corrects the number in the box, or the number of seats |
| `q` | Quits |

In the Seats column, `+?` marks a list that's tied for one more.

## What's proved
- Valid, invalid and unsettled ballots add up to the number in the box, and each list's votes are
  just the ballots that were settled for it.
- A ballot is settled only by two passes that agree, by a recheck after they differed, or by a
  ruling. An entry changes no other entry, and nor does correcting the box or the seats.
- If any ballot is valid, every seat is either won or tied. A seat that's won has an exact quotient
  above all those that didn't win, and the tied lists are just those with the highest one left. A
  list with more votes never gets fewer seats.
- A decision on a tie gives out just the tied seats, to different tied lists, once every ballot is
  settled. Any later entry or correction withdraws it.
- When the program finds that no seat can move, none does and no tie arises, however many of the
  unsettled ballots each list gains.
- A result can be declared final exactly when no ballot is unsettled and no tie is undecided. After
  that, the count never changes.
- An action counts only after the journal has been synced, and one that fails changes no count.

## What's only tested
- That "COULD move a seat" is never a false alarm, and how many votes the closest list needs. Both
  are compared with trying the rulings out.
- That the journal reads back, after a kill, a power cut or a full disk too.
- The form, the keys, the screen and the record's text, which includes adding a tied seat to its
  winner's total.

A journal is checked against the rules each time it's opened, but it isn't signed, so an edit that
keeps to them goes unnoticed. The program can't tell who is at the keyboard.
