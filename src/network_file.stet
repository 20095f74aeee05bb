// Reads a network from text, which has these statements in any order, one on each line:
//
//   junction NAME POWER [reference]
//   line FROM TO REACTANCE [RATING]
//
// A word that begins with # starts a comment.
import ./islands
import ./legacy { Line, Rating }
import ./network { Junction, Network }

pub type Problem =
  | not_a_statement
  | not_a_number(Text)
  | zero_reactance
  | rating_not_positive
  | repeated_junction(Text)
  | unknown_junction(Text)
  | line_to_itself(Text)
  | second_reference(Text, first: Text)

pub fn Problem.message(self) -> Text {
  match self {
    :not_a_statement =>
      "expected `junction NAME POWER [reference]` or `line FROM TO REACTANCE [RATING]`"
    :not_a_number(word) => "{word} isn't a number, or is too large"
    :zero_reactance => "a line's reactance can't be 0"
    :rating_not_positive => "a line's rating has to be above 0"
    :repeated_junction(name) => "there's already a junction named {name}"
    :unknown_junction(name) => "there's no junction named {name}"
    :line_to_itself(name) => "a line can't join {name} to itself"
    :second_reference(name, first) => "{name} is in the same island as the reference {first}"
  }
}

pub data BadFile { line_number: Int, problem: Problem }

type NamedLine { from: Text, to: Text, reactance: F64, rating: Rating? = none }
type Statement = blank | junction(Junction) | line(NamedLine)

fn parse_number(word: Str) -> F64 { word.to_float() else fail Problem.not_a_number(word) }

fn parse_rating(word: Str) -> Rating {
  Rating.of(parse_number(word)) else fail Problem.rating_not_positive
}

fn parse_statement(text: Str) -> Statement {
  words = text.words().list()
  end = words.find_where(word => word.starts_with("#")) else words.size
  match words[..end] {
    [] => :blank
    ["junction", name, power] => :junction(Junction { name, power: parse_number(power) })
    ["junction", name, power, "reference"] =>
      :junction(Junction { name, power: parse_number(power), is_marked_reference: true })
    ["line", from, to, reactance] =>
      :line(NamedLine { from, to, reactance: parse_number(reactance) })
    ["line", from, to, reactance, rating] => :line(NamedLine {
      from,
      to,
      reactance: parse_number(reactance),
      rating: parse_rating(rating),
    })
    else => fail Problem.not_a_statement
  }
}

fn NamedLine.resolve(self, positions: Map<Text, Size>) -> Line {
  from = positions.get(@from) else fail Problem.unknown_junction(@from)
  to = positions.get(@to) else fail Problem.unknown_junction(@to)
  if from == to { fail Problem.line_to_itself(@from) }
  if @reactance == 0.0 { fail Problem.zero_reactance }
  Line { from, to, reactance: @reactance, rating: @rating }
}

// A comment runs to the end of its line, so a newline that wasn't known would hide statements.
fn with_lf_endings(text: Str) -> Text {
  var converted = text.replace("\r\n", "\n")
  for newline in ["\r", "\u{85}", "\u{2028}", "\u{2029}"] {
    converted = converted.replace(newline, "\n")
  }

  converted
}

pub fn parse(text: Str) -> Network {
  var junctions = List<Junction>(), declared_on = List<Int>(), positions = Map<Text, Size>()
  var named_lines = List<(Int, NamedLine)>()
  for index, statement in with_lf_endings(text).lines() {
    line_number = index + 1
    parsed = parse_statement(statement) catch problem { fail BadFile { line_number, problem } }
    match take parsed {
      :blank => {}
      :line(line) => named_lines.push((line_number, line))
      :junction(junction) => {
        if positions.has(junction.name) {
          fail BadFile { line_number, problem: :repeated_junction(junction.name) }
        }

        positions[junction.name] = junctions.size
        junctions.push(junction)
        declared_on.push(line_number)
      }
    }
  }

  lines = named_lines.map(((line_number, line)) => {
    line.resolve(positions) catch problem { fail BadFile { line_number, problem } }
  })

  Network(junctions, lines) catch islands.TwoReferences { first, second } {
    fail BadFile {
      line_number: declared_on[second],
      problem: :second_reference(junctions[second].name, junctions[first].name),
    }
  }
}
