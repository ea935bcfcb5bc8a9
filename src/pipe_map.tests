import ./input { BadLine }
import ./model/stories { Story }

const start = """
  # A comment, and a blank line.

  source R
  junction A B
  pipe P1 R A
  pipe P2 A B in Mill   Road
  valve V1 on P2 at B normally shut
  """

test "a map numbers its places and links, and gathers each street's pipes" {
  map = parse("{start}\r\npipe P3 B R in Ash Way\npipe P4 A B in Mill Road\nvalve V2 on P1 at R")
  expect map.network.place_count == 7 and map.network.sources == [0]
  expect map.network.links[2..4] == [Link { pipe: 4, junction: 1 }, Link { pipe: 4, junction: 2 }]
  expect map.valves.map((name, site) => "{name} {site.link} {site.is_normally_open}")
    == ["V1 3 false", "V2 0 true"]
  expect map.streets
    == [Street { name: "Ash Way", pipes: [5] }, Street { name: "Mill Road", pipes: [4, 6] }]
}

table Mistake    | line: Str                  | reason: Str {
  unknown_word   | "hydrant H1"               | "expected source, junction, pipe or valve, and then a name"
  no_name        | "source"                   | "expected source, junction, pipe or valve, and then a name"
  junction_twice | "junction C R"             | "there's already a junction or a source R"
  commented      | "junction C -- C is new"   | "a comment needs a line of its own, which starts with #"
  short_pipe     | "pipe P3 A"                | "expected `pipe NAME FROM TO [in STREET]`"
  third_end      | "pipe P3 A B R"            | "expected `pipe NAME FROM TO [in STREET]`"
  pipe_twice     | "pipe P1 A B"              | "there's already a pipe P1"
  ring           | "pipe P3 A A"              | "both ends of pipe P3 are at A"
  misspelled_end | "pipe P3 A b"              | "no junction or source b is declared above"
  odd_normal     | "valve V2 on P1 at A shut" | "expected `valve NAME on PIPE at JUNCTION [normally shut]`"
  valve_twice    | "valve V1 on P1 at A"      | "there's already a valve V1"
  unknown_pipe   | "valve V2 on P9 at A"      | "no pipe P9 is declared above"
  wrong_end      | "valve V2 on P1 at B"      | "pipe P1 doesn't end at B"
  end_taken      | "valve V2 on P2 at B"      | "pipe P2 already has a valve at B"
}

test "a mistake is refused with its line" {
  mistake = each(Mistake.all)
  expect parse("{start}\n{mistake.line}") fails BadLine { line_number: 8, reason: mistake.reason }
}

test "a map needs a source" {
  expect parse(each("", "junction A B\npipe P A B")) fails NoSource {}
}

test "a pipe after a lone carriage return isn't swallowed by a street's name" {
  expect parse("{start}\npipe P3 A B in Ash Way\rpipe P4 R B") fails BadLine { line_number: 8, .. }
}

test "no statement in any map takes a comment for more of its words" (story: Story, remark: Text) {
  lines = story.play().town.map().lines().map(line => Text(line))
  for at, line in lines {
    for opening in [" #", "\t# ", " --", " -- "] {
      commented = lines[..at] + ["{line}{opening}{remark}"] + lines[at + 1..]
      expect parse(commented.join("\n")) fails BadLine { line_number: at + 1, .. }
    }
  }
}

test "a name may have # or -- later in a word, and a pipe's or a valve's may begin with one" {
  word = each("No#9", "A--B", "-", "-#")
  name = each("#12", "--12", "#")
  map = parse("""
    source R{word}
    junction {word}
    pipe {name} R{word} {word} in {word} Route {word}
    valve {name} on {name} at {word}
    """)
  expect map.streets.map(street => street.name) == ["{word} Route {word}"]
  expect map.valves[name].pipe == name and map.valves[name].junction == word
}
