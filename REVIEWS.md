# Reviews

## 2027-01-07, of 76b7fc5 (after `copy`)
**No bug found.**

### What was tried, on the built server
- About 1,900 made-up questionnaires and 128,000 edits, valid or not, with 252 kills, against a model of
  README.md and NOTES.md. It had copies, counts, confirmations, joining, leaving and finishing.
  Every reply agreed.
- Odd JSON (repeated and escaped names, fractions, huge numbers, bad UTF-8, deep nesting), odd notes,
  and odd conditions, including questions called `count`, `member`, `or` and `is`.
- Strangers, repeats, 2,000 requests sent without waiting, and 25 kills or stops while 16 clients
  were answering and copying. Nothing acknowledged was lost, and no copy was half made.
- The costliest conditions, for 50 people with 200 confirmations (0.08 s for an answer), and a
  condition that fills the line (rejected in 0.6 s).
- Filling memory, then restarting and deleting. Data files removed, cut short or damaged, a second
  server on the same folder and through a link, and the folder replaced while in use.

### For the owner to decide
README.md or NOTES.md allows each of these, but each could hurt a user.

1. **A copy can do nothing, without an error, though `from` has answered.** `years_here` is asked if
   `born is abroad`. Bo has `abroad` and 20. Ann's `years_here` is entered as 5 before her `born`,
   and is copied to Bo. Then her `born` is entered as `abroad`. The interview finishes without
   `force` or a warning, with 5 for Ann and 20 for Bo. The only hint is Ann's answer in the copy's
   `set_aside`. NOTES.md's open question argues from a branch that a correction closed, but this one
   was only undecided, and is open at the finish. Should such an answer be copied, or the copy be
   rejected, or the reply say what was left out?
2. **A copied answer outlives the branch that it came from.** Ann (`abroad`, 5) has her `years_here`
   copied to Bo (`abroad`), and is then corrected to `here`. Her 5 is set aside, but Bo finishes with
   it, unflagged. The ticket makes it his own, so the interviewer has to remember to ask him again.
3. **When memory is full, calls that are under way can't finish.** With `STET_MEMORY=64M`, that took
   about 2,900 interviews of 100 questions and 6 people. `finish` then got `unavailable` ("the change
   may not have been saved"), and only the log says that the cure is to delete interviews. Should
   `start` be refused earlier, with `full`, to leave room for open calls?
4. **Stored records can be out of reach well before that.** With 128M and 16 interviews of the
   largest size, `status` and `finish` for a finished one each waited 30 s and got `unavailable`, on
   an idle server. They worked once one had been deleted and the server restarted.
5. **One refusal can hide a certain contradiction.** The check is
   `count(member.age < 18) + count(member.age >= 18) != size`. With `size` 3, and two people, of whom
   one is 40 and one refuses, it holds whatever that age is. But each count is judged by itself, so
   nothing is flagged and the interview finishes without `force`.

Two more were tried, and are as the owner has settled them. A `confirm` covers an answer that another
client changed after the `explain`, and a refusal can raise a hard conflict through a skip rule.

### For whoever runs it
Both come from the server library's store.
- A data file that's cut short after a clean stop is refused. After a kill, it opens without the lost
  answers (47 of 60 here), and only the log mentions the cut. So a partial copy of a running or
  killed server's folder can pass for a whole one.
- If the folder is replaced while in use, changes soon get `unavailable`. For about 10 ms they were
  still acknowledged, and went to the old folder.

## 2027-01-07, of 03213f5 (a second look, where the first didn't go)
**Two bugs found.** In both, a request gets no reply at all when memory is short. Neither lost data or
gave a wrong answer, and neither showed with 200 clients and 24 GB.

### Bugs
1. **A large `define` is cut off with no reply, even for one client on an idle server.** Run with
   `STET_MEMORY=256M`. The definition has the questions `q0` to `q999`, each with the 90 choices
   `"c0":0` to `"c89":89`. Its line is 818 KB, so it's within every limit.
   - **Input A:** one client defines it as `b0`, `b1` and so on, until `b40` gets `unavailable`. It
     connects again, and sends the same `define` for `b0`, or for a new id.
   - **Input B:** on an empty server, 20 signed-in connections send it at once, under one id, as
     clients that define on connecting would after a restart.
   - **Right answer:** `ok`, or else `unavailable`. README.md says that every request gets one reply.
     NOTES.md says that defining the same questionnaire again does nothing, and that a change with no
     memory for it gets `unavailable`. This isn't among its reasons for closing a connection.
   - **What it did:** it closed the connection without a byte, and logged `task stopped: Memory`. In A
     that happened on every try, after a restart too, and also with just the first 500 questions.
     In B it happened to 7 of the 20, in each of three runs. With 1G, it happened to 117 of 200.
2. **Clients that fetch a large interview together are cut off with no reply.** Run with
   `STET_MEMORY=256M`. The only interview has 1,000 questions (0 to 120) and 50 people, and has
   finished with every answer entered, as 1. The server starts with 4 MB in use.
   - **Input:** 100 signed-in connections each send `status` at once, or each send `finish`, and read
     straight away.
   - **Right answer:** each gets its reply, or at worst `unavailable`. NOTES.md says that a reply
     waits for its memory, and the ticket in 708df3c (gap 6) counts "cut off with no reply" as a
     fault. One client gets all 100 replies in 1.2 s.
   - **What it did:** for `status`, 52 got the reply, 22 were closed without a byte (`task stopped:
     Memory`), and 26 waited 30 s for `unavailable`. For `finish`, those were 51, 31 and 18. With 60
     connections nobody was cut off, but 8 waited 30 s for `unavailable`, with the others long done.
     With 50, all were answered in 0.6 s.

### For the owner to decide
1. **Upgrading a full server can stop every call.** With 64M, 079741b (from before records were
   stored) was filled with about 78,000 interviews of 100 questions and 4 people, and still served
   them. Today's version needs 54 MB for that data. It starts, and logs that it can't keep the old
   records, but then `status`, `finish`, `answer` and `clear` each wait 30 s and get `unavailable`.
   With 80M they work. README.md only asks for room before the *next* upgrade. Should it ask first?
2. **Records from the very first version still change in an upgrade.** `x` is asked if
   `age is skipped`, and the interview is forced to finish with no answers. 977e399 gives `x` as -9.
   Today's version gives -1 for the same data, and stores that, with no warning. The ticket in 708df3c
   accepts that change, but rule 5 and README.md's advice on upgrading don't mention it. It only
   matters if such data is still about.

### What else was tried, on the built server, and was right
- Data written by builds of 079741b, c429c7c and 2b406bf, killed or stopped, with 450 made-up
  interviews each. Records and confirmations came through unchanged, also with 25 kills during the
  start of an upgrade. Going back is refused, or for c429c7c works until a soft check is defined.
- The real quotas: 1,000 questionnaires, and 1,000,000 interviews (370 MB, and 2 s to restart).
- The deepest and the widest conditions, read back after a kill and a stop, and defined again. Also
  23 mistyped or oddly spaced ones.
- Writes that fail partway (a limit on file size) and then work again, and 40 kills under load, timed
  for when both log files were in use. Nothing acknowledged was lost.
- CRLF, blank and unfinished lines, half-closed, slow and silent clients, HTTP, and 500 silent
  strangers with 128 descriptors.
- A small call beside 30 clients confirming in a very costly interview. It waited 1.5 s at worst.
