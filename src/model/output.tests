// Reads the lists that the command prints, and words the lines that the checks look for in them.
import ./town { Street, Town, Valve }

// The lines below this heading that are indented further, without their margins.
pub fn lines_under(section: Str, heading: Str) -> List<Text> {
  lines = section.lines()
  at = lines.find(heading) else return []
  margin = " ".repeat(heading.size - heading.trim_start().size + 2)
  var found = List<Text>()
  for line in lines[at + 1..] {
    rest = line.strip_prefix(margin) else break
    found.push(rest)
  }

  found
}

// The valves on a list, each of which has to be given with its own pipe and junction.
pub fn valves_under(town: Town, section: Str, heading: Str) -> List<Int> {
  lines_under(section, heading)
    .map(
      line => town.valves.keys().first_where(end => locate(town, end) == line)
        else panic("no {line}")
    )
    .sorted()
}

// The valves that are ready to reopen. They're in order of name, and the unconfirmed ones say so.
pub fn ready_valves(town: Town, output: Str) -> List<Int> {
  lines = lines_under(output, "Ready to reopen:")
  ready = town.valves_where(
    (end, valve) => lines.has(
      "{locate(town, end)}{if valve.position == :unknown { " (unconfirmed)" } else { "" }}"
    )
  )
  expect lines.map(line => Text(line.cut(' ').0)) == ready.map(end => "V{end}").sorted()
  ready
}

pub fn locate(town: Town, end: Int) -> Text { "V{end} on P{end / 2} at N{town.junction_at(end)}" }

pub fn condition(valve: Valve) -> Text {
  "{state(valve)}{if valve.is_boundary { " (normally shut)" } else { "" }}"
}

pub fn state(valve: Valve) -> Text {
  position = if valve.position == :unknown { "unconfirmed" } else { valve.position.name }
  stuck = if not valve.is_stuck {
    ""
  } else if valve.position == :unknown {
    "stuck and "
  } else {
    "stuck "
  }

  "{stuck}{position}"
}

pub fn street_lines(town: Town, pipes: [Int]) -> List<Text> {
  Street.all.filter_map(street => {
    names = pipes.filter(n => town.pipes[n].street == street).map(n => "P{n}")
    if names.is_empty() { none } else { "{street.name}: {names.join(", ")}" }
  })
}

pub fn titled(title: Str, lines: [Text]) -> Text {
  if lines.is_empty() { return "  {title}: none\n" }
  "  {title}:\n" + lines.sorted().map(line => "    {line}\n").join("")
}
