// The network files that the end-to-end tests share.

pub const valley: [u8] = embed "../../examples/valley.txt"

// The middle of the chain comes first, so the old order takes it too early.
pub const middle_first_chain = """
  junction hub 0
  junction b -2
  junction a -4
  junction c -8
  junction west -1
  junction east -16
  line hub b 0.5
  line west a 1
  line a b 1
  line b c 1
  line c east 1
  """

// A ring with two parallel lines in it, and a spur to Quay. Most of its lines are rated.
pub const coast = """
  junction Dam 0 reference
  junction Mill -60
  junction Market -50
  junction Works -40
  junction Shore -20
  junction Quay -30
  line Dam Mill 0.1 120
  line Mill Dam 0.1 120
  line Mill Market 0.1
  line Market Works 0.1 60
  line Dam Works 0.2 100
  line Market Shore 0.1
  line Shore Quay 0.1 30
  """

pub const coast_order = "Mill\nWorks\nMarket\nShore\nQuay\n"

// The coast's first block in a study, and the rows that --flows adds to it.
pub const coast_base = """
  Base: 0 extra terms, 21 operations
    Island Dam: 6 junctions, net -200.000 MW
  """

pub const coast_flows = """
    Line Dam Mill 1: 68.889 MW
    Line Mill Dam 2: -68.889 MW
    Line Mill Market: 77.778 MW
    Line Market Works: -22.222 MW
    Line Dam Works: 62.222 MW
    Line Market Shore: 50.000 MW
    Line Shore Quay: 30.000 MW
  """

// Mill Shore carries exactly its rating.
pub const spur = """
  junction Dam 0 reference
  junction Mill -65
  junction Shore -20
  junction Quay -30
  line Dam Mill 0.04
  line Dam Mill 0.04
  line Mill Shore 0.1 50
  line Shore Quay 0.1
  """

pub const spur_order = "Mill\nShore\nQuay\n"

// With a line from C to A of 0.003, the loop's reactances add up to 0, so no flows solve it.
pub const open_loop = """
  junction A 0
  junction B -10
  junction C -20
  line A B 0.28
  line B C -0.283
  """

// Dam feeds Hub, which feeds each load by a line and then a coupler.
pub fn hub_with_couplers(load_count: Size, load: Int, coupler: Str, rating: Str) -> Text {
  var text = "junction Dam 0\njunction Hub 0\nline Dam Hub 0.1 {rating}\n"
  for i in 1..=load_count {
    text.add("junction a{i} 0\njunction b{i} {-load}\n")
    text.add("line Hub a{i} 0.3\nline a{i} b{i} {coupler}\n")
  }

  text
}
