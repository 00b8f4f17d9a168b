// One household's interview: who is in it, the latest answer that was entered for each question,
// what has been confirmed, and its final codes once it has finished.
part terms/interview

import bytes { Bytes }
import server/store
import ./codes { Cell, Number }
import ./limits { max_confirmations, max_note_size, max_people }
import ./names { Id, Name }
import ./question { Question, Scope }
import ./questionnaire { Questionnaire }
import ./rejection { Rejection }

pub type Entry = value(Number) | refused | unknown

pub fn Entry.cell(self) -> Cell {
  match self {
    :value(number) => :value(number)
    :refused => :refused
    :unknown => :unknown
  }
}

// Where an entry goes, by positions in the questionnaire and the household. A question for the
// household has no person.
pub data Slot { question: Size, person: Size? }

// A check as it's made for one person, or with none, for the household.
pub data Topic { check: Name, person: Id? }

// A Topic, by positions in the questionnaire and the household. A check for the household is made
// from its first person's point of view.
pub data Site { check: Size, subject: Size }

pub Site is Ordered

// Why the interviewer believes the answers behind a check.
pub type Note = Text where 1 <= it.char_count() <= max_note_size, "must be 1 to 500 characters"

// The entries are keyed by the question's position.
pub data Person { id: Id, entries: Map<Size, Entry> = Map() }

// A row for each person, with a code for each question. It needs no names, since an interview's
// questionnaire never changes.
pub data Coded { rows: List<List<Number>> }

pub Coded is Bytes

pub type Interview {
  pub readonly questionnaire: Id,
  pub readonly people: List<Person>,
  household: Map<Size, Entry> = Map(),
  pub readonly is_finished: Bool = false,

  // The final codes, as the bytes of a Coded. Even a short call can have 50,000, and most take one
  // byte here, where a Number takes eight. The saved data has the field under this name.
  packed_codes: Frozen<List<u8>>? = none,
  pub readonly confirmations: Map<Topic, Note> = Map(),
}
  claim @is_finished or @packed_codes is none
  claim 1 <= @people.size <= max_people
  // allow(slow-guard): a household is small.
  claim every a in 0..@people.size {
    every b in 0..a { @people[a].id != @people[b].id }
  }

pub Interview is store.Row

pub fn Interview.new(questionnaire: Id, people: [Id]) -> Interview fails Rejection {
  claim if succeeds {
    result.questionnaire == questionnaire
      and not result.is_finished
      and result.household.is_empty()
      and result.confirmations.is_empty()
      and result.people == people.map(id => Person { id })
  }

  [respondent, ..] = people else fail Rejection(:bad_request, "an interview needs a person")
  var interview = Interview { questionnaire, people: [Person { id: respondent }] }
  for at, id in people[1..] {
    invariant interview.people == people[..at + 1].map(earlier => Person { id: earlier })

    interview.add_person(id)
  }

  interview
}

// ## Finishing

pub fn Interview.check_not_finished(self) {
  if @is_finished { fail Rejection(:finished, "the interview has finished") }
}

pub fn Interview.finish(edit self, final_codes: Coded) {
  claim @final_codes() == final_codes
  claim identical(self, Interview { ..old self, is_finished: true, packed_codes: @packed_codes })

  @is_finished = true
  @packed_codes = Frozen.of(bytes.encode(final_codes))
}

pub fn Interview.final_codes(self) -> Coded? {
  encoded = try @packed_codes
  bytes.try_decode<Coded>(encoded) else panic("the final codes can be read")
}

// The bytes that the final codes take.
pub fn Interview.final_codes_size(self) -> Size { @packed_codes?.size else 0 }

// ## People

pub fn Interview.position_of(self, id: Id) -> Size {
  @people.find_where(person => person.id == id)
    else fail Rejection(:not_found, "there's no person {id}")
}

// Finds the person that a request names for the question or check called `name`. Returns none if
// that's for the household.
fn Interview.position_for(self, name: Name, scope: Scope, person: Id?) -> Size? {
  match (scope, person) {
    (:household, none) => none
    (:person, some(id)) => @position_of(id)
    (:household, some(_)) =>
      fail Rejection(:bad_request, "{name} is for the household, not a person")
    (:person, none) => fail Rejection(:bad_request, "{name} needs a person")
  }
}

pub fn Interview.add_person(edit self, id: Id) {
  claim if succeeds { @people == old @people + [Person { id }] }
  claim identical(self, Interview { ..old self, people: @people })
  claim succeeds
    == (not @is_finished
      and old @people.size < max_people
      and (old @people).all(person => person.id != id))

  @check_not_finished()
  if @people.any(person => person.id == id) {
    fail Rejection(:exists, "there's already a person {id}")
  }

  if @people.size >= max_people {
    fail Rejection(:full, "a household can have {max_people} people")
  }

  @people.push(Person { id })
}

// The person's answers go too.
pub fn Interview.remove_person(edit self, id: Id) {
  claim if succeeds {
    every person in @people { person.id != id }
  }

  claim every person in old @people { person.id == id or @people.has(person) }
  claim every person in @people { (old @people).has(person) }
  claim identical(self, Interview { ..old self, people: @people })
  claim succeeds
    == (not @is_finished and old @people.size > 1 and (old @people).any(person => person.id == id))

  @check_not_finished()
  position = @position_of(id)
  if @people.size == 1 { fail Rejection(:bad_request, "an interview needs a person") }
  _ = @people.remove(position)
}

// ## Entries

pub fn Interview.slot(self, questionnaire: Questionnaire, name: Name, person: Id?) -> Slot {
  claim succeeds == @can_ask(questionnaire, name, person)
  claim if succeeds {
    questionnaire.questions.get(result.question)?.name == name and match result.person {
      some(at) => at < @people.size and person == @people[at].id
      none => person is none
    }
  }

  question = questionnaire.position_of(name)
  Slot { question, person: @position_for(name, questionnaire.questions[question].scope, person) }
}

pub fn Interview.entry(self, slot: Slot) -> Entry? {
  claim match slot.person {
    some(at) => if at < @people.size { result == @entered(slot.question, @people[at].id) }
    none => result == @entered(slot.question, none)
  }

  person = slot.person else return @household.get(slot.question)
  try @people.get(person)?.entries.get(slot.question)
}

pub fn Interview.entry_count(self) -> Size {
  @household.size + @people.sum(person => person.entries.size)
}

// Enters or corrects an answer, or with none, takes it back.
pub fn Interview.enter(edit self, slot: Slot, entry: Entry?) {
  claim succeeds == not old @is_finished
  claim if succeeds { @entry(slot) == entry }
  claim every other: Slot {
    if other != slot or fails { @entry(other) == (old self).entry(other) }
  }

  claim @has_same_roster(old self)

  @check_not_finished()
  edit entries = if slot.person is some(person) { @people[person].entries } else { @household }
  match entry {
    some(given) => entries[slot.question] = given
    none => _ = entries.swap_remove(slot.question)
  }
}

// An answer as the interviewer gave it: a number, a choice's label, "refused" or "unknown".
pub type Given = number(Int) | word(Text)

pub fn entry_for(question: Question, given: Given) -> Entry fails Rejection {
  claim if succeeds { given.means(result, question) }
  claim if fails {
    every entry: Entry { not given.means(entry, question) }
  }

  claim if succeeds and result is :value(number) { question.accepts(number) }

  match given {
    :word(word) if word == "refused" => :refused
    :word(word) if word == "unknown" => :unknown
    :word(label) => :value(question.code_of(label) else fail not_accepted(question))
    :number(number) => {
      if Number.of(number) is some(value) and question.accepts(value) { return :value(value) }
      fail not_accepted(question)
    }
  }
}

fn not_accepted(question: Question) -> Rejection {
  accepted = match question.values {
    :range(low, high) => "a whole number from {low} to {high}"
    :choices(_) => "one of its choices"
  }

  Rejection(:bad_answer, "{question.name} takes {accepted}, \"refused\" or \"unknown\"")
}

// ## Checks

pub fn Interview.site(self, questionnaire: Questionnaire, topic: Topic) -> Site {
  claim succeeds
    == (questionnaire.checks.first_where(check => check.name == topic.check) is some(named)
      and match named.scope {
        :household => topic.person is none
        :person => @people.any(member => topic.person == member.id)
      })

  claim if succeeds {
    questionnaire.checks.get(result.check)?.name == topic.check
      and result.subject < @people.size
      and if topic.person is some(id) {
        @people[result.subject].id == id
      } else {
        result.subject == 0
      }
  }

  name = topic.check
  check = questionnaire.checks.find_where(each_check => each_check.name == name)
    else fail Rejection(:not_found, "there's no check {name}")
  Site {
    check,
    subject: @position_for(name, questionnaire.checks[check].scope, topic.person) else 0,
  }
}

// Adds a confirmation, or replaces its note.
pub fn Interview.confirm(edit self, topic: Topic, note: Note) {
  if @confirmations.size >= max_confirmations and not @confirmations.has(topic) {
    fail Rejection(:full, "an interview can have {max_confirmations} confirmations")
  }

  @confirmations[topic] = note
}

pub fn Interview.retain_confirmations(edit self, is_kept: fn(Topic) -> Bool) {
  @confirmations.retain((topic, _) => is_kept(topic))
}

// ## Only for old data
// The first versions finished an interview without storing its final codes. state/upgrade.stet adds
// them.

pub fn Interview.lacks_final_codes(self) -> Bool { @is_finished and @packed_codes is none }

pub fn Interview.without_final_codes(self) -> Interview { Interview { ..self, packed_codes: none } }
