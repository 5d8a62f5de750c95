# Notes

## Open questions
- **Does one volunteer's doubt send a ballot to the committee?** Here it doesn't, since it may be a
  slip of the finger. It's a disagreement like any other, and the recheck can mark it doubtful.
- **What if no ballot is valid?** Every list would tie at zero. Here no seat is given.
- **Do local election rules apply,** such as a quota for the minority gender, or a list with fewer
  candidates than seats? SPEC.md has none, so seats are shared among lists, and nobody is named.

## Rules that must always hold
1. **Every ballot is accounted for.** Valid, invalid and unsettled ballots add up to the number in
   the box.
2. **Nobody settles a ballot alone.** It counts only when two passes agree, a disagreement has been
   rechecked, or the committee has ruled. Only the committee settles a doubtful ballot.
3. **The seats go to the highest quotients,** compared as exact fractions.
4. **The program never breaks a tie.** A tie for the last seat goes to the committee.
5. **"No seat can move" is true,** however the unsettled ballots are settled.
6. **No result is final while a ballot is unsettled** or a tie is undecided, and a final result
   never changes.
7. **What the screen has accepted is saved,** even if the power fails.
