# Notes

## Rules that must always hold
1. Refused, unknown, skipped by design and missing are always coded differently, and none of them
   can be mistaken for a real answer.
2. An answer on a branch that isn't open at the finish never reaches the final record, and has no
   effect on anything else in it.
3. Every missed question is flagged. Every check that holds is either flagged or confirmed, never
   both, and a hard one is never confirmed. Every warning is withdrawn once the answers behind it no
   longer conflict.
4. A finished interview comes back as one record for each person, with that person's latest answers.
   Its records and its `confirmed` never change until it's deleted, even across an upgrade.
   README.md gives the one exception, for the very first version's.
5. An answer or a confirmation that the server has acknowledged is never lost in a crash.
6. An interview finishes without `force` just when nothing is left to ask and no conflict is
   flagged, and its records then have no missing code.
7. An interview follows the same questionnaire until it's deleted.
8. A count in a check never guesses what a refused or unknown answer would have been.
9. A confirmation only ever covers the very answers that it was given for.
10. A copy is made whole or not at all, even if it's rejected or the server crashes. It never
    silently leaves out an answer that `from` has given, unless its branch is closed.
11. A copy changes no entered answer but those of the people in `to`, to the questions listed.
12. A signed-in client that sends a whole request, and reads, gets one reply, even when memory is
    short.
13. The server refuses new work before it runs out of room to finish or return what it has accepted,
    within the limit that README.md gives.

## Other rules

### Questionnaires
- The name of a question, a choice or a check is a letter and then up to 31 letters, digits or
  underscores. A choice can't be called refused, unknown, skipped, missing, answered or not.
- A number has at most 12 digits.
- A household question's skip rule can only use people's answers through `member.` in a `count`,
  and counts can't be nested.
- A mistake in a condition is reported with its column, and with its line too if there are several.

### Answers and people
- An answer to a question that isn't being asked is accepted. Any answer that's set aside counts
  once its branch opens, or opens again, so a slip of the finger doesn't cost ten questions.
- A question is "missed" when it should be asked and has no answer, and a later question has been
  answered by that person or for the household. One person's answers don't go past another's
  questions, and an answer to a skipped question goes past nothing. Once an interview has finished,
  every question that should have been asked and wasn't is missed.
- A copy goes by the branches that are open for `from` just before it, even if it opens or closes
  one of them itself, through a count.
- Removing a person removes their answers. The last person can't be removed.
- If several clients answer one question, the last answer to arrive wins. Only the client that made
  a change is told what it raised and withdrew, so the others should go by `warnings`.

### Confirmations
- A `confirm` is for the answers as they stand when it arrives, even if another client has changed
  them since the `explain`.
- A note may be blank, and is neither trimmed nor normalized.
- `unconfirm` for a check that isn't confirmed changes nothing, even if the check is hard.
- If a `confirm` has several faults, its reason is for the first of these: a bad note, no such
  interview or check, a `person` that's lacking or doesn't belong, no such person, `finished`,
  `not_confirmable`, `full`. `unconfirm` and `explain` go in the same order.

### Records and upgrades
- A household's answers are repeated in each person's record.
- After a forced finish, the answers that conflict stay in the records.
- A finished interview's `set_aside` goes by its final codes, so an upgrade doesn't change it. Its
  `warnings` and `next` are worked out afresh, so an upgrade may change those.
- An interview that an old version finished gets its final codes before the server listens. If a
  save fails, or 70% of memory is used, the server logs that, works the rest out on each request,
  and tries again at its next start.
- A version that judges conditions differently must go on judging those interviews' skip rules the
  old way, or refuse data that still has any. It must also first drop the confirmations of open
  interviews whose answers or checks it would judge differently, since a confirmation is only
  reconsidered when its interview changes.

### Memory
- Once three quarters of memory is used, a change that needs more gets `unavailable`.
- Adding a person is part of an open call, so it's never `full` for lack of memory.
- A reply's estimate has 16 KB more for each confirmation. A reply waits until its whole estimate
  is spare, or two thirds of what the data leaves of 70% of memory if that's less, and is then
  tried. If its turn doesn't come within 30 seconds, or the memory within 30 more, it's
  `unavailable`, even for a change that was saved.
- Definitions of over 4 KB take turns, for up to 30 seconds, when there isn't the memory to read
  them all at once.
- A request that runs out of memory gets `unavailable`, even before all of its line has arrived. The
  client then has about 10 seconds to finish sending it.

### Connections
- A request with a repeated field, or one that the protocol doesn't have, is rejected. For a
  `sign_in`, the reason is `unauthorized`.
- The connection is closed after a failed sign-in, a line that's too long or an `unavailable`, and
  after 30 seconds of silence before signing in or an hour of it afterward.
