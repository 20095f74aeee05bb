// Reads a network from text, which has these statements in any order, one on each line:
//
//   junction NAME POWER [reference]
//   line FROM TO REACTANCE [RATING]
import ./islands
import ./network { Junction, Line, Network, Rating }
import ./statements { BadFile, Problem, check_name, parse_number, position_of }

// A line as a statement gives it, here or in a case.
pub type NamedLine {
  pub readonly from: Text,
  pub readonly to: Text,
  reactance: F64,
  rating: Rating?,
}

type Statement = junction(Junction) | line(NamedLine)

fn parse_rating(word: Str) -> Rating {
  Rating.of(parse_number(word)) else fail Problem.rating_not_positive
}

pub fn NamedLine.parse(from: Str, to: Str, reactance: Str, rating: Str?) -> NamedLine {
  NamedLine {
    from,
    to,
    reactance: parse_number(reactance),
    rating: rating.map(word => parse_rating(word)),
  }
}

fn parse_statement(words: [Str]) -> Statement {
  match words {
    ["junction", name, power] => :junction(Junction { name, power: parse_number(power) })
    ["junction", name, power, "reference"] =>
      :junction(Junction { name, power: parse_number(power), is_marked_reference: true })
    ["line", from, to, reactance] => :line(NamedLine.parse(from, to, reactance, none))
    ["line", from, to, reactance, rating] => :line(NamedLine.parse(from, to, reactance, rating))
    else => fail Problem.not_a_statement
  }
}

pub fn NamedLine.resolve(self, positions: Map<Text, Size>) -> Line {
  (from, to) = (position_of(@from, positions), position_of(@to, positions))
  if from == to { fail Problem.line_to_itself(@from) }
  if @reactance == 0.0 { fail Problem.zero_reactance }
  Line { from, to, reactance: @reactance, rating: @rating }
}

pub fn parse(text: Str) -> Network {
  var junctions = List<Junction>(), declared_on = List<Int>(), positions = Map<Text, Size>()
  var named_lines = List<(Int, NamedLine)>()
  statements.for_each(text, (line_number, words) => {
    parsed = parse_statement(words)
    match take parsed {
      :line(line) => named_lines.push((line_number, line))
      :junction(junction) => {
        check_name(junction.name)
        if positions.has(junction.name) { fail Problem.repeated_junction(junction.name) }
        positions[junction.name] = junctions.size
        junctions.push(junction)
        declared_on.push(line_number)
      }
    }
  })

  lines = named_lines.map(((line_number, line)) => {
    line.resolve(positions) catch problem { fail BadFile { line_number, problem } }
  })

  Network(junctions, lines) catch islands.TwoReferences { first, second } {
    fail BadFile {
      line_number: declared_on[second],
      problem: :second_reference(junctions[second].name, junctions[first].name),
    }
  }
}
