// What the input files have in common: a statement on each line, in words, and the mistakes that
// get one refused. A word that begins with # starts a comment.

pub type Problem =
  | not_a_statement
  | not_a_number(Text)
  | zero_reactance
  | rating_not_positive
  | name_begins_with_mark(Text)
  | repeated_junction(Text)
  | unknown_junction(Text)
  | line_to_itself(Text)
  | second_reference(Text, first: Text)
  // In an order.
  | not_one_name
  | listed_twice(Text)
  // In cases.
  | not_a_case_statement
  | not_a_line_number(Text)
  | change_before_case
  | repeated_case(Text)
  | unknown_line(Text, Text)
  | unknown_line_number(Text, Text, Int)
  | ambiguous_line(Text, Text)
  | out_twice(Text, Text)
  | in_twice(Text, Text)
  | power_twice(Text)

pub fn Problem.message(self) -> Text {
  match self {
    :not_a_statement =>
      "expected `junction NAME POWER [reference]` or `line FROM TO REACTANCE [RATING]`"
    :not_a_number(word) => "{word} isn't a number, or is too large"
    :zero_reactance => "a line's reactance can't be 0"
    :rating_not_positive => "a line's rating has to be above 0"
    :name_begins_with_mark(rest) =>
      "the name {rest} begins with an invisible byte-order mark (U+FEFF)"
    :repeated_junction(name) => "there's already a junction named {name}"
    :unknown_junction(name) => "there's no junction named {name}"
    :line_to_itself(name) => "a line can't join {name} to itself"
    :second_reference(name, first) => "{name} is in the same island as the reference {first}"
    :not_one_name => "expected one junction's name"
    :listed_twice(name) => "{name} is already in the order"
    :not_a_case_statement => "expected `case NAME`, `out FROM TO [N]`, `in FROM TO REACTANCE [RATING]` or `power JUNCTION MW`"
    :not_a_line_number(word) => "{word} isn't a line's number, such as 1 or 2"
    :change_before_case => "a change can't come before the first `case NAME`"
    :repeated_case(name) => "there's already a case named {name}"
    :unknown_line(from, to) => "there's no line between {from} and {to}"
    :unknown_line_number(from, to, number) => "there's no line {number} between {from} and {to}"
    :ambiguous_line(from, to) => "several lines join {from} and {to}, so add this one's number"
    :out_twice(from, to) => "this case already takes out that line between {from} and {to}"
    :in_twice(from, to) => "this case already puts in a line between {from} and {to}"
    :power_twice(name) => "this case already changes the power of {name}"
  }
}

pub data BadFile { line_number: Int, problem: Problem }

pub fn parse_number(word: Str) -> F64 { word.to_float() else fail Problem.not_a_number(word) }

// A byte-order mark is skipped at the start of a file, so a name that began with one would be
// misread there, as a saved order's first name is.
pub fn check_name(name: Str) {
  if name.strip_prefix("\u{feff}") is some(rest) { fail Problem.name_begins_with_mark(rest) }
}

// Finds the junction that a statement names.
pub fn position_of(name: Str, positions: Map<Text, Size>) -> Size {
  check_name(name)
  positions.get(name) else fail Problem.unknown_junction(name)
}

// A comment runs to the end of its line, so a newline that wasn't known would hide statements.
fn with_lf_endings(text: Str) -> Text {
  var converted = text.replace("\r\n", "\n")
  for newline in ["\r", "\u{85}", "\u{2028}", "\u{2029}"] {
    converted = converted.replace(newline, "\n")
  }

  converted
}

// Passes each statement's line number and words to `handle`, and turns its Problem into a BadFile.
pub fn for_each(text: Str, handle: fn(Int, [Str]) fails Problem) {
  for index, line in with_lf_endings(text).lines() {
    line_number = index + 1
    words = line.words().list()
    end = words.find_where(word => word.starts_with("#")) else words.size
    if end == 0 { continue }
    handle(line_number, words[..end]) catch problem { fail BadFile { line_number, problem } }
  }
}
