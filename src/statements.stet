// What the input files have in common: a statement on each line, in words, and the mistakes that
// get one refused. A word that begins with # starts a comment.

pub type Problem =
  | not_a_statement
  | not_a_number(Text)
  | zero_reactance
  | rating_not_positive
  | repeated_junction(Text)
  | unknown_junction(Text)
  | line_to_itself(Text)
  | second_reference(Text, first: Text)
  // In an order.
  | not_one_name
  | listed_twice(Text)

pub fn Problem.message(self) -> Text {
  match self {
    :not_a_statement =>
      "expected `junction NAME POWER [reference]` or `line FROM TO REACTANCE [RATING]`"
    :not_a_number(word) => "{word} isn't a number, or is too large"
    :zero_reactance => "a line's reactance can't be 0"
    :rating_not_positive => "a line's rating has to be above 0"
    :repeated_junction(name) => "there's already a junction named {name}"
    :unknown_junction(name) => "there's no junction named {name}"
    :line_to_itself(name) => "a line can't join {name} to itself"
    :second_reference(name, first) => "{name} is in the same island as the reference {first}"
    :not_one_name => "expected one junction's name"
    :listed_twice(name) => "{name} is already in the order"
  }
}

pub data BadFile { line_number: Int, problem: Problem }

pub fn parse_number(word: Str) -> F64 { word.to_float() else fail Problem.not_a_number(word) }

// A comment runs to the end of its line, so a newline that wasn't known would hide statements.
fn with_lf_endings(text: Str) -> Text {
  var converted = text.replace("\r\n", "\n")
  for newline in ["\r", "\u{85}", "\u{2028}", "\u{2029}"] {
    converted = converted.replace(newline, "\n")
  }

  converted
}

// Passes each statement's line number and words to `handle`, and turns its Problem into a BadFile.
pub fn for_each(text: Str, handle: fn(Int, [Str]) fails Problem) {
  for index, line in with_lf_endings(text).lines() {
    line_number = index + 1
    words = line.words().list()
    end = words.find_where(word => word.starts_with("#")) else words.size
    if end == 0 { continue }
    handle(line_number, words[..end]) catch problem { fail BadFile { line_number, problem } }
  }
}
