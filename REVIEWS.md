# Reviews

## 2027-01-07, of 76b7fc5 (after `copy`)
**No bug found.**

### What was tried, on the built server
- About 1,900 made-up questionnaires and 128,000 edits, valid or not, with 252 kills, against a model of
  README.md and NOTES.md. It had copies, counts, confirmations, joining, leaving and finishing.
  Every reply agreed.
- Odd JSON (repeated and escaped names, fractions, huge numbers, bad UTF-8, deep nesting), odd notes,
  and odd conditions, including questions called `count`, `member`, `or` and `is`.
- Strangers, repeats, 2,000 requests sent without waiting, and 25 kills or stops while 16 clients
  were answering and copying. Nothing acknowledged was lost, and no copy was half made.
- The costliest conditions, for 50 people with 200 confirmations (0.08 s for an answer), and a
  condition that fills the line (rejected in 0.6 s).
- Filling memory, then restarting and deleting. Data files removed, cut short or damaged, a second
  server on the same folder and through a link, and the folder replaced while in use.

### For the owner to decide
README.md or NOTES.md allows each of these, but each could hurt a user.

1. **A copy can do nothing, without an error, though `from` has answered.** `years_here` is asked if
   `born is abroad`. Bo has `abroad` and 20. Ann's `years_here` is entered as 5 before her `born`,
   and is copied to Bo. Then her `born` is entered as `abroad`. The interview finishes without
   `force` or a warning, with 5 for Ann and 20 for Bo. The only hint is Ann's answer in the copy's
   `set_aside`. NOTES.md's open question argues from a branch that a correction closed, but this one
   was only undecided, and is open at the finish. Should such an answer be copied, or the copy be
   rejected, or the reply say what was left out?
2. **A copied answer outlives the branch that it came from.** Ann (`abroad`, 5) has her `years_here`
   copied to Bo (`abroad`), and is then corrected to `here`. Her 5 is set aside, but Bo finishes with
   it, unflagged. The ticket makes it his own, so the interviewer has to remember to ask him again.
3. **When memory is full, calls that are under way can't finish.** With `STET_MEMORY=64M`, that took
   about 2,900 interviews of 100 questions and 6 people. `finish` then got `unavailable` ("the change
   may not have been saved"), and only the log says that the cure is to delete interviews. Should
   `start` be refused earlier, with `full`, to leave room for open calls?
4. **Stored records can be out of reach well before that.** With 128M and 16 interviews of the
   largest size, `status` and `finish` for a finished one each waited 30 s and got `unavailable`, on
   an idle server. They worked once one had been deleted and the server restarted.
5. **One refusal can hide a certain contradiction.** The check is
   `count(member.age < 18) + count(member.age >= 18) != size`. With `size` 3, and two people, of whom
   one is 40 and one refuses, it holds whatever that age is. But each count is judged by itself, so
   nothing is flagged and the interview finishes without `force`.

Two more were tried, and are as the owner has settled them. A `confirm` covers an answer that another
client changed after the `explain`, and a refusal can raise a hard conflict through a skip rule.

### For whoever runs it
Both come from the server library's store.
- A data file that's cut short after a clean stop is refused. After a kill, it opens without the lost
  answers (47 of 60 here), and only the log mentions the cut. So a partial copy of a running or
  killed server's folder can pass for a whole one.
- If the folder is replaced while in use, changes soon get `unavailable`. For about 10 ms they were
  still acknowledged, and went to the old folder.
