# Interview answers, checked live
This is a TCP server that checks a household survey's answers while the respondent is still on the phone, which is when a mistake is cheap to fix.

A call center's software sends it a questionnaire, and then each answer as it's entered. The server follows the skip rules, which say who is asked what. It flags contradictions and missed questions, and reconsiders after every correction. An answer that's unusual but true can be confirmed, with a note. A finished interview comes back as one coded record per person, and stays on disk until a client deletes it.

## A first call
Build the server, and start it:

    stet build -o tmp/interviews
    TOKENS=center:0123456789abcdef tmp/interviews --listen 127.0.0.1:7070 --data data

Then run this in bash, in another terminal. It signs in, defines a questionnaire, and interviews a household of two.

```bash
exec 3<>/dev/tcp/127.0.0.1/7070
while read -r request; do echo "$request" >&3; read -r reply <&3; echo "$reply"; done <<'END'
{"type":"sign_in","token":"0123456789abcdef"}
{"type":"define","questionnaire":"work","definition":{"questions":[{"name":"age","min":0,"max":120},{"name":"years","min":0,"max":120,"ask_if":"age >= 15"}],"checks":[{"name":"too_long","conflict_if":"years > age"}]}}
{"type":"start","interview":"h1","questionnaire":"work","people":["ann","bo"]}
{"type":"answer","interview":"h1","person":"ann","question":"age","value":24}
{"type":"answer","interview":"h1","person":"ann","question":"years","value":30}
{"type":"answer","interview":"h1","person":"ann","question":"age","value":54}
{"type":"answer","interview":"h1","person":"bo","question":"age","value":9}
{"type":"finish","interview":"h1"}
END
```

Ann's 30 years of work raise `too_long`, and correcting her age withdraws it. Bo is too young to be asked, so the last reply is:

    {"type":"records","records":[{"person":"ann","codes":{"age":54,"years":30}},{"person":"bo","codes":{"age":9,"years":-1}}],"warnings":[],"set_aside":[],"confirmed":[]}

Bo's -1 means that the question was skipped by design. A refused answer is -7, an unknown one is -8, and a missing one is -9. To run the call again, use another id in place of `h1`.

## The protocol
Each message is one line of JSON with a `type`, and every request gets one reply, in order. A change is on disk before its reply is sent, and a reply never waits for a later request. A connection can carry any number of interviews, and an interview can move between connections.

| Request | Fields | Reply |
|-|-|-|
| `sign_in`, which comes first | `token` | `ok` |
| `define` | `questionnaire`, `definition` | `ok` |
| `start` | `interview`, `questionnaire`, `people` | `progress` |
| `answer`, which also corrects | `interview`, `person`, `question`, `value` | `progress` |
| `clear`, which takes an answer back | `interview`, `person`, `question` | `progress` |
| `copy` | `interview`, `from`, `to`, `questions` | `progress` |
| `add_person`, `remove_person` | `interview`, `person` | `progress` |
| `explain` | `interview`, `check`, `person` | `explanation` |
| `confirm` | `interview`, `check`, `person`, `note` | `progress` |
| `unconfirm` | `interview`, `check`, `person` | `progress` |
| `status` | `interview` | `status` |
| `finish` | `interview`, and optionally `force` | `records` |
| `delete_interview` | `interview` | `ok` |
| `delete_questionnaire` | `questionnaire` | `ok` |

You choose the ids of questionnaires, interviews and people: 1 to 64 ASCII characters, with no spaces. A `value` is a whole number, a choice's label, `"refused"` or `"unknown"`. Whatever is about the whole household has no `person`, in requests and in replies.

- **`progress`** has the `warnings` that stand, those that this change `raised` and `withdrawn`, the `next` question for each person and for the household, and the answers that are `set_aside` because their branch isn't open. A warning is `{"type":"conflict","check":…,"person":…}` or `{"type":"missed","question":…,"person":…}`. A soft check's conflict also has `"soft":true`.
- **`status`** has `finished`, `warnings`, `next`, `set_aside`, a `draft` of the records, and what's `confirmed`.
- **`records`** has the `records`, any `warnings` that were left, what's `confirmed`, and the answers that are `set_aside` and so aren't in the records. `finish` is rejected while there's a warning or an unanswered question, unless `force` is true. The records are stored at the finish, so sending it again gives the same ones, even after an upgrade, and so does the `draft` in `status`.
- **`explanation`** has the `answers` behind a check, whether it's hard or soft, holds or not, and after the finish too. They're the answers to every question that its condition names: the household's for a household question, and otherwise this person's, or everyone's if it's named with `member.`. Each is listed once as `{"question":…,"person":…,"code":…}`, with the code that the `draft` has, in the questionnaire's order and then the people's.
- **`error`** has a `message`, and a `reason` from [src/rejection.stet](src/rejection.stet). Nothing has changed, unless the reason is `unavailable`. Then the change may have been saved, so connect again and ask for the `status`.

### Questionnaires
A definition has `questions`, and optionally `checks` and `codes`. [src/sample.tests](src/sample.tests) has a fuller example. Defining the same questionnaire again does nothing, and a different one under its id is rejected. It can only be deleted once its interviews have been.

- A question has a `name`, and either a `min` and a `max`, or `choices` such as `{"yes":1,"no":2}`. It's asked of each person, unless its `scope` is `"household"`. Its skip rule, `ask_if`, is a condition on earlier questions.
- A check has a `name`, and a condition called `conflict_if`. It's made for each person if it names a personal question without `member.`, even inside a `count`, and otherwise once. So `count(member.age > age) == 0` is made for each person, and `count(member.age > 17) == 0` is made once. It's hard unless it has `"soft":true`.
- `codes` replaces `{"refused":-7,"unknown":-8,"skipped":-1,"missing":-9}`. The four must differ, and no question may accept one as an answer.

| Condition | Meaning |
|-|-|
| `years + 14 > age` | Compares sums and differences, with `==`, `!=`, `<`, `<=`, `>` or `>=`. It's false if an answer in it is refused, unknown or skipped, but see below for a count in a check. |
| `works is yes`, `age is not refused` | Tests for a choice's label, or for `answered` (it has a value), `refused`, `unknown` or `skipped`. |
| `count(member.age > age) == 0` | Counts the household's members. `member.age` is each member's answer, and `age` is this person's. |
| `age < 15 or (age < 25 and works is no)` | `and` binds tighter than `or`. |

A comparison or an `is` is undecided while it turns on a missing answer, and so is the whole condition, unless its other parts settle it. `works is skipped` goes by the skip rule of `works` alone, so it doesn't wait for that answer. An undecided check raises nothing, and a question with an undecided skip rule is coded as missing. A refused or unknown answer does decide a skip rule, so `age >= 15` then skips its question. To ask it anyway, write `age >= 15 or age is refused`.

Inside a count in a check, a comparison or a test for a choice's label treats a refused or unknown answer as a missing one, whoever's it is. That member may or may not count, so the check is only flagged if it holds either way, and it doesn't hold up a finish while it's undecided. A comparison with a skipped answer in it is still false. A skip rule's count is different: `member.age > 17` doesn't count someone who refused their age.

A refusal can still raise a conflict through a skip rule. If a refused age skips `works`, then `count(member.works is yes) == 0` takes that person not to work, and may be flagged. Make such a check soft, so that the interviewer can confirm it.

Each count is judged by itself, so a refusal can hide a contradiction in a sum of counts. `count(member.age < 18) + count(member.age >= 18) != size` isn't flagged for a `size` of 3 and two people, if one refuses their age. To check a household's size, count everyone without using an answer, as in `count(1 > 0) != size`.

Each comparison is judged by itself, and waits for every answer in it, even one that couldn't change the outcome. So `count(member.age > age) > 0` is undecided for someone who lives alone and has no age, though no age could make it true. After a forced finish, the question behind it is then missing rather than skipped.

### The same for the others
When the respondent says "it's the same for all of us", send:

    {"type":"copy","interview":"h1","from":"ann","to":["bo","cy"],"questions":["language","born"]}

Each person in `to` is given `from`'s answer to each of the `questions`, as if it had been sent for them by `answer`. That includes "refused" and "unknown", and replaces any answer that they had. Where `from` has no answer, or one on a branch that's closed, theirs is left as it is. A copied answer is that person's own, so correcting it or `from`'s changes nobody else's, and it stays if `from`'s branch is closed later.

A copy is one change, made whole or not at all, and the order of its lists makes no difference. `raised`, `withdrawn` and the lapse of a confirmation compare the interview before it with the interview after all of it.

An interview, person or question that doesn't exist is `not_found`. An empty list, a name that's in a list twice, a `to` that has `from` in it, or a question for the household is a `bad_request`. A copy with none of those faults gets `finished` after the finish. With several, the reason may be for any of them.

Otherwise, if `from` has answered a listed question whose skip rule is still undecided for them, the whole copy is `unresolved`. The message names each such question. Enter the answers that its skip rule needs, or leave it off the list, and copy again.

### Confirming an unusual answer
Make a check soft if what it finds may be true, as with `{"name":"long_week","conflict_if":"hours > 80","soft":true}`. It's judged as any other, and its conflict holds up a finish until it's corrected or confirmed. The interviewer reads back the answers from `explain`, and if the respondent stands by them, sends:

    {"type":"confirm","interview":"h1","check":"long_week","person":"ann","note":"Two jobs"}

That withdraws the conflict, and changes no code. A `note` has 1 to 500 code points, and confirming again replaces it. A check that's hard, or doesn't hold just now, gets `not_confirmable`. An interview can have 200 confirmations at a time, and one more gets `full`. `unconfirm` takes one back, which raises its conflict again.

`confirmed` lists them as `{"check":…,"person":…,"note":…}`, in the order of the checks and then the people. It never changes after the finish, and a forced finish confirms nothing.

A confirmation lapses, with its note, as soon as:
- the code of any answer behind it changes, even because a branch opens or closes;
- anyone joins or leaves, if its check has a count;
- its person leaves, or its check stops holding.

Nothing else makes it lapse, and it doesn't come back with the old answers. If the check still holds, the reply to the change has the conflict in `raised`.

## Running it for real
`TOKENS` has comma-separated `name:token` pairs, so make up your own. Every token gives access to every interview. Connections aren't encrypted, so keep them on a private network or put a TLS proxy in front.

A questionnaire can have 1,000 questions, a household 50 people, and a line 1 MiB. [src/limits.stet](src/limits.stet) has the other sizes, and [NOTES.md](NOTES.md) has the finer rules.

Stop the server before you copy or replace its data folder by hand. A partial copy of a running or killed server's folder can pass for a whole one, and only the log says that it was cut short.

### Memory
Everything that's stored is also held in memory, whose limit is `STET_MEMORY` (such as `2G`), or else the container's or the machine's. New work is turned away first, by one rule: **the stored data and the reply about the largest interview must fit in 60% of memory,** counting what's being added. Otherwise a `start`, or a `define` of a new questionnaire, gets `full`, unless it has some other fault. Nothing changes and the connection stays open, and deleting finished interviews makes room without a restart.

Data counts as about 70 bytes for each answer and 100 for each choice ([src/footprint.stet](src/footprint.stet) has the rest), or as what the process measures if that's more. A reply counts as 1 KB for each question and check, times the number of people. So 64 MB holds about 880 interviews of 100 questions and 6 people, and one of 1,000 questions and 50 people needs a little over 80 MB to start.

There are three limits:
- Once new work is refused, the calls that are open can add another 10% of memory between them, and all still be finished and fetched. That's about 90,000 answers in 64 MB. A larger reply counts too, if people join the largest interview. Past that, any request may get `unavailable` until interviews are deleted.
- Clients that ask for large replies and never read them hold up other large replies.
- When a crowd sends very long lines at once, many of them can wait 30 s and then get `unavailable`.

### Upgrading
Take a backup first, and make room in memory by deleting finished interviews or raising the limit. A newer version can need more for the same data, and a server that's nearly full may then answer little but deletes.

Versions have no numbers, so they're named here by what they lacked, and by their commits. Follow every point that applies to yours.
- **A version without the 60% rule (before 34e6bc6)** took about 40 bytes less for each interview than the versions since.
- **A version without soft checks (before 9ebee97)** refuses the data that later ones write. Its own data opens as it is, and its checks are hard. To make one soft, define the questionnaire under a new id.
- **A version that didn't store a finished interview's final codes (before c55e1d1)** won't open the data after an upgrade. The first start stores them for every finished interview, which takes a byte or two of memory for a typical code. If the log says `can't keep old interviews' records`, make room and restart before you upgrade again.
- **The very first version (before 8952d56)** judged `is skipped` differently. Where a skip rule tests that, the records that it finished can change once, when their final codes are stored. A code that was missing may become skipped.

## What's proved, and what isn't
The proofs begin once a request has been read from its JSON, and a condition from its text. They end at the reply, before it's written as JSON. They cover the calls that return, so they don't rule out a panic, and they take the store's word for what it holds.

Most rules are proved of the one step that does the work, which leaves two gaps:
- Where a rule says just when a request is turned down, it's only tested that no other step turns it down. Any change can also get `unavailable`, if memory is short or saving fails.
- For starting, joining, leaving, confirming, unconfirming and finishing, it's only tested that the rest of the request changes nothing more in that interview.

**Conditions**
- A condition is evaluated as the table and the text above say. [src/meaning.stet](src/meaning.stet) restates them for the proofs, separately from the code.
- Only a missing answer can leave a condition undecided, unless it's a check that counts a question with a refused or unknown answer.
- Once a condition is decided, no value of the missing answers could overturn it. So answering more questions only ever replaces missing codes, though a correction, or someone joining or leaving, can change others.
- A count in a check never guesses. Once the check is decided, it would come out the same whatever a refused or unknown answer had been. That's for a question that the check only compares, or tests for a label, inside counts. It takes skipped questions to stay skipped, even if the refusal is what skipped them.
- An `is` test of a question that's being asked waits for the answer only if that could make it go either way.
- A check is made once for the household just if it names no personal question without `member.`. Such a check, or a household question's skip rule, comes out the same for every person.

**Answers**
- An `answer` or a `clear` changes the interview, question and person that it names, and no other answer. A number, a label, "refused" and "unknown" are each entered as what they say.
- An interview turns down a valid answer just when it has finished.
- A `copy` gives each person in `to` the answers that `from` had to the listed questions, apart from those on a branch that was closed for `from`, whatever the order of the lists. It changes no other entered answer, and takes none away.
- An interview turns down a `copy` just when it has finished, a person or a question doesn't exist, a question is for the household, or `from` has an answer to one whose skip rule is undecided. It's then left as it was.
- A person joins with no answers. Joining, leaving and finishing change nobody else's answers, nor the household's.

**Records**
- There's one record for each person, with a code for each question and nothing else. Until the finish, it's that person's or the household's entered answer if the question is asked, skipped if it isn't, and missing if it's unanswered or undecided.
- The first finish makes those codes final, and every later reply has the final ones, whatever the conditions then say. `set_aside` stays as it was just before the finish.
- An answer on a branch that isn't open has no effect on any code. A copy that was made of it earlier is the other person's own answer, and still counts.
- No question accepts a reserved code as an answer, and a code can only mean one thing.

**Warnings**
- A contradiction is flagged for just as long as its check holds, unless it's soft and confirmed. It's marked `soft` just if its check was defined so. A question is flagged as missed just while it should be asked, has no answer and has been passed, as NOTES.md defines that.
- `raised` and `withdrawn` are exactly the difference between the warnings before and after.
- `next` has the first question that each person and the household owe an answer to, and `set_aside` has the answers that are left out of the records. Neither has anything else.
- Replies carry those same warnings, lists and records, and `status` says truly whether the interview has finished.

**Confirmations**
- An explanation has the answers behind its check and no others, each once and in order, with the codes that the records have.
- A conflict can be confirmed just when the interview is open, its check is soft and holds, and it's either confirmed already or there are fewer than 200. Confirming it, or taking that back, changes nothing else.
- No request adds a confirmation or changes a note, except a `confirm` with that check, person and note. Finishing leaves them as they were.
- A confirmation lapses whenever one of the reasons above applies, and the step that drops lapsed ones drops no others. That nothing else loses a confirmation, as when an unrelated answer is entered, is only tested.
- `confirmed` has each stored confirmation once, with its note, and nothing else.

**Finishing**
- An open interview finishes without `force` just when no question is owed an answer and no contradiction is flagged.
- Its records then have no missing code, and every check passes for every person, with two exceptions. A soft check may have been confirmed, and a check that counts a question with a refused or unknown answer may be undecided.

**Stored data and access**
- A `start` with a new id, a stored questionnaire and a valid list of people is rejected just when the quota of interviews is full or the test for room fails. Which lists are valid, that the quota is 1,000,000, and that the test for room follows the rule under Memory are only tested.
- A questionnaire is only accepted under a taken id if all of it is the same.
- No request changes a finished interview's answers, its confirmations or its final codes, except by deleting it. If it finished before those were stored, it's given them, once. No request changes or deletes a questionnaire that's in use, or moves an interview to another. These are also checked at run time, on every change.
- A `progress`, `status`, `records` or `explanation` reply whose estimate is over 64 KB is only made once memory has been reserved. That each request reserves afresh, and reserves enough, is only tested.
- A connection's requests are only run once its token has been accepted, and nothing else that a connection does can reach the store.

**Checked at run time**
- The four codes differ, no value is written as a reserved code, and only a soft check's confirmation is stored.

**Only tested**
- JSON is read and written correctly, including an answer's `value`, and a condition's text is read correctly.
- A definition's ranges and choices become the numbers that a question accepts, and each question and check gets the condition that was written for it. The claims take those as given.
- `define`, `start`, `add_person`, `remove_person`, `confirm`, `unconfirm` and `delete_questionnaire` hand the right fields to the proved code, and `status` and `explain` read the latest state.
- A `copy` is rejected for an empty list, a repeated name or a `to` that has `from` in it, which is done as it's read. A crash leaves all of a copy or none.
- A note's length is limited, and it comes back as it was sent.
- A questionnaire is the same when it's read back from disk. What's proved about a check that's made once, and about the records of an unforced finish, is for a questionnaire as `define` makes it.
- Data from before final codes were stored opens, and the server stores the same codes for all of its finished interviews as it starts. Data from before checks could be soft opens too.
- The items in `warnings`, `next`, `set_aside`, `confirmed` and `codes` are in order, and each error has the right `reason`.
- The 60% rule under Memory is followed, and leaves open calls their 10%. A request gets its reply or `unavailable` when memory is short.
- Acknowledged answers, confirmations and finished records survive crashes and disk faults. A reply doesn't wait for later requests, and the rules hold when clients act at once.

Random interviews are compared with two models that call none of the server's code. One is of the sample survey, and the other is of made-up questionnaires, with their own codes, counts, checks, copies and confirmations. No test reaches the quota of interviews. One starts 1,001, and another checks their table's own limit.

## The code
A request goes from `talk` to `commands`, which has one of the edits change the interview in `state`. Then `outcome` makes the reply.

| In src/ | What it has |
|-|-|
| `main`, `talk` | Starting the server, and serving a connection |
| `protocol`, `rejection`, `names`, `limits` | The messages, the reasons for an error, and what names and sizes are allowed |
| `commands`, `outcome` | Routing a request, and making its reply |
| `answering`, `copying`, `confirmation`, `finishing` | The edits that requests make, and when a confirmation lapses |
| `questionnaire`, `question`, `codes`, `condition`, `condition_parser` | What's asked, and of whom |
| `interview` | Who is in an interview, what was entered and confirmed, and its final codes |
| `sheet`, `review`, `explanation` | What that amounts to: records, warnings, and the answers behind a check |
| `state` | The stored tables and their rules. Its parts in state/ have the `changes`, the `room` that the data takes, and the `upgrade` of old data |
| `memory`, `footprint` | The whole memory policy with its numbers, and the estimates of what things take |
| `meaning` | What a condition means, written apart from the code that evaluates it |
| terms/, proofs/ | The terms that each module's claims are made in, and its lemmas, in parts that are named after it. Like `meaning`, they never run |

To check a change, run `stet prove --thorough`, and then `stet test --thorough --scripts`. The tests are in three places:
- A module's own tests are beside it, as in src/sheet.tests. `sample` and `survey` give them questionnaires, and `model` and `survey_model` are the two models.
- src/scenes/ runs the whole server on a simulated network, disk and clock, with a file for each subject. Its old_data/ and hard_data/ are samples of what earlier versions wrote.
- The scripts in test/ run the built server at its largest sizes (`run`), with crowds of clients (`crowds`), with too little memory for its data (`cramped`), and until it's full (`filling` and `headroom`).
