// Reads cases from text, which has these statements, one on each line:
//
//   case NAME
//   out FROM TO [N]
//   in FROM TO REACTANCE [RATING]
//   power JUNCTION MW
//
// A change belongs to the case above it.
import ./changes { Changes }
import ./network { Network }
import ./network_file { NamedLine }
import ./routes { Routes, ends }
import ./statements { Problem, parse_number, position_of }

pub data Case { name: Text, changes: Changes = Changes {} }

// Finds what a statement names in the base.
type Names { junctions: Map<Text, Size>, routes: read Routes }

fn Names.junction(self, name: Str) -> Size { position_of(name, @junctions) }

fn Names.line(self, from: Str, to: Str, number: Int?) -> Size {
  lines = @routes.between(@junction(from), @junction(to))
  if lines.is_empty() { fail Problem.unknown_line(from, to) }
  if number is some(n) {
    return lines.get(n - 1) else fail Problem.unknown_line_number(from, to, n)
  }

  [only] = lines else fail Problem.ambiguous_line(from, to)
  only
}

fn Case.take_out(edit self, names: Names, from: Str, to: Str, number: Int?) {
  line = names.line(from, to, number)
  if @changes.lines_out.has(line) { fail Problem.out_twice(from, to) }
  @changes.lines_out.add(line)
}

// `joined` has the ends of the lines that this case has put in so far.
fn Case.put_in(edit self, names: Names, edit joined: Set<(Size, Size)>, named: NamedLine) {
  line = named.resolve(names.junctions)
  if joined.has(ends(line.from, line.to)) { fail Problem.in_twice(named.from, named.to) }
  joined.add(ends(line.from, line.to))
  @changes.lines_in.push(line)
}

fn Case.set_power(edit self, names: Names, name: Str, power: F64) {
  junction = names.junction(name)
  if @changes.powers.has(junction) { fail Problem.power_twice(name) }
  @changes.powers[junction] = power
}

fn current(cases: [Case]) -> edit Case fails Problem {
  cases.last() else fail Problem.change_before_case
}

pub fn parse(text: Str, base: Network, routes: Routes) -> List<Case> {
  names = Names { junctions: base.positions_by_name(), routes }
  var cases = List<Case>(), case_names = Set<Text>(), joined = Set<(Size, Size)>()
  statements.for_each(text, (_, words) => match words {
    ["case", name] => {
      if case_names.has(name) { fail Problem.repeated_case(name) }
      case_names.add(name)
      cases.push(Case { name })
      joined = Set()
    }
    ["out", from, to] => current(edit cases).take_out(names, from, to, none)
    ["out", from, to, digits] => {
      number = digits.parse_digits(10) else fail Problem.not_a_line_number(digits)
      current(edit cases).take_out(names, from, to, number)
    }
    ["in", from, to, reactance] =>
      current(edit cases).put_in(names, edit joined, NamedLine.parse(from, to, reactance, none))
    ["in", from, to, reactance, rating] =>
      current(edit cases).put_in(names, edit joined, NamedLine.parse(from, to, reactance, rating))
    ["power", name, power] => current(edit cases).set_power(names, name, parse_number(power))
    else => fail Problem.not_a_case_statement
  })

  cases
}
