# Notes

## Open questions
SPEC.md leaves these open. Each says what the server does for now.

- **Is a question "skipped" or "missing" when the answer that its skip rule needs was never
  entered?** It's missing, since nobody knows that it wasn't meant to be asked. Any answer that it
  has stays out of the record until the rule can be decided.
- **And when that earlier answer was refused or unknown?** It's skipped, unless its rule says
  otherwise, as in `age >= 15 or age is refused`.
- **Should a branch that's closed and then opened again be asked afresh?** It isn't. Its answers
  count again, so that a slip of the finger doesn't cost the respondent ten questions.
- **May an interview finish with warnings?** Only when the client insists, as after a hang-up. The
  answers that conflict then stay in the records, and the warnings are returned beside them.

## Rules that must always hold
1. Refused, unknown, skipped by design and missing are always coded differently, and none of them
   can be mistaken for a real answer.
2. An answer on a branch that a correction has closed never reaches the final record, and has no
   effect on anything else in it.
3. Every contradiction and missed question is flagged, and every warning is withdrawn once the
   answers behind it no longer conflict.
4. A finished interview comes back as one record for each person, with that person's latest answers.
5. A finished interview's records never change.
6. An answer that the server has confirmed is never lost, even if the server crashes.
