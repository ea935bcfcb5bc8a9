// The maps that the command is run on. A test only has its own if it's about a map's very text.

// The two that README.md uses.
pub const town: Str = embed "../../example/town.map"
pub const hill: Str = embed "../../example/hill.map"

// The town, with one piece of text in place of another.
pub fn town_with(before: Str, after: Str) -> Text { town.replace(before, after) }

pub const one_valve = "source R\njunction A\npipe P R A in Mill Road\nvalve V on P at R"

// One pipe, with a source and a valve at each end.
pub const trunk = "source R S\npipe P R S\nvalve V1 on P at R\nvalve V2 on P at S"

// P2 and P5 feed A from one source, and P6 from the other.
pub const two_sources = """
  source R S
  junction A
  pipe P2 R A
  pipe P6 A S
  pipe P5 A R
  valve V1 on P2 at R
  valve V2 on P2 at A
  valve V7 on P6 at A
  valve V8 on P6 at S
  valve V5 on P5 at R
  """

// Four pipes in a row. No valve parts the first from the source.
pub const chain = """
  source R
  junction A B C D
  pipe P1 R A in Mill Road
  pipe P2 A B in Hill Road
  pipe P3 B C
  pipe P4 C D in Park Road
  valve V1 on P2 at A
  valve V2 on P2 at B
  valve V3 on P3 at C
  valve V4 on P4 at C
  """

// Hill Road feeds Park Road, and North Road could by way of B1.
pub const spur = """
  source R
  junction A B C N
  pipe P1 R A
  pipe P2 A B in Hill Road
  pipe P3 B C in Park Road
  pipe P4 R N in North Road
  pipe L1 N C
  valve V1 on P2 at A
  valve V2 on P2 at B
  valve V4 on P4 at R
  valve B1 on L1 at N normally shut
  """

// P1 feeds Park Road, and L could by way of X.
pub const ring = """
  source R
  junction A B
  pipe P1 R A
  pipe P2 A B in Park Road
  pipe L R B
  valve V1 on P1 at R
  valve V2 on P1 at A
  valve X on L at B normally shut
  """

// Mill Road feeds Park Road, and either B1 or B2 could.
pub const two_links = """
  source R
  junction A B
  pipe P1 R A in Mill Road
  pipe P2 A B in Park Road
  pipe L1 R B
  pipe L2 R B
  valve V1 on P1 at R
  valve V2 on P1 at A
  valve B1 on L1 at B normally shut
  valve B2 on L2 at B normally shut
  """

// Two streets have their own supplies, and the boundary valve B is between them.
pub const twin = """
  source R
  junction A C
  pipe P1 R A in Mill Road
  pipe P2 R C in Park Road
  pipe L A C
  valve V1 on P1 at R
  valve V2 on P2 at R
  valve B on L at A normally shut
  """

// The same, with two more streets beyond Park Road. Each has a boundary valve that could feed it.
pub const beyond = """
  source R
  junction A C D E F
  pipe P1 R A in Mill Road
  pipe P2 R C in Park Road
  pipe P3 C D in Elm Close
  pipe P4 C E in Fir Walk
  pipe L A C
  pipe L2 R D
  pipe L3 R E
  pipe P5 E F in Fir Walk
  valve V1 on P1 at R
  valve V2 on P2 at R
  valve V3 on P3 at C
  valve V4 on P4 at C
  valve B on L at A normally shut
  valve B2 on L2 at D normally shut
  valve B3 on L3 at E normally shut
  """

// Two pipes in a row. The second has a valve that's normally shut, under this name.
pub fn with_boundary(name: Str) -> Text {
  """
    source R
    junction A B
    pipe P1 R A in Route No#9
    pipe P2 A B in Mill Road
    valve #12 on P1 at R
    valve {name} on P2 at A normally shut
    """
}
