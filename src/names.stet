// The names that clients choose.

const max_id_size = 64
const max_name_size = 32  // Statistics packages allow a variable's name this many.

pub const name_letters = ascii_set_where(c => c is 'a'..='z' | 'A'..='Z' | '0'..='9' | '_')

// Identifies a questionnaire, an interview or a person.
pub type Id = Text
  where 1 <= it.size <= max_id_size and it.bytes.all(c => c is '!'..='~'),
    "must be 1 to 64 ASCII characters, with no spaces"

// The name of a question, a choice or a check.
pub type Name = Text
  where is_name(it), "must be a letter and then up to 31 letters, digits or underscores"

fn is_name(text: Str) -> Bool {
  1 <= text.size <= max_name_size
    and text[0].is_letter()
    and text.bytes.all(c => name_letters.has(c))
}

expect is_name("a") and is_name("years_employed2") and is_name("a".repeat(32))
expect not is_name(each("", "2nd", "_a", "a b", "a.b", "âge", "a".repeat(33)))
