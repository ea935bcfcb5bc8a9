// Reads the pipe map, which gives names to the network's places and links.
import ./input { refusal }
import ./network { Link, Network }

// A pipe's two ends are the links `first_link` and `first_link + 1`.
pub data Pipe { name: Text, place: Size, first_link: Size, street: Text? }
pub data Street { name: Text, pipes: List<Size> }
pub data ValveSite { name: Text, link: Size, pipe: Text, junction: Text, is_normally_open: Bool }

pub data PipeMap {
  network: Network,
  pipes: Map<Text, Pipe>,
  valves: Map<Text, ValveSite>,
  streets: List<Street>,  // In order of their names.
}

// Without a source every job would seem to be isolated.
pub data NoSource {}

// The part of a map that has been read so far.
type Draft {
  place_count: Size = 0,
  links: List<Link> = [],
  sources: List<Size> = [],
  junctions: Map<Text, Size> = Map(),  // Sources are junctions too.
  pipes: Map<Text, Pipe> = Map(),
  valves: Map<Text, ValveSite> = Map(),
  valved_links: Set<Size> = Set(),
}

pub fn parse(text: Str) -> PipeMap {
  var draft = Draft {}
  input.each_statement(text, (_, words) => draft.add(words))
  if draft.sources.is_empty() { fail NoSource {} }

  streets = streets_of(draft.pipes)
  network = Network.new(draft.place_count, draft.links, draft.sources)
  PipeMap { network, pipes: draft.pipes, valves: draft.valves, streets }
}

fn Draft.add(edit self, words: [Str]) {
  match words {
    ["source", _, ..] => for name in words[1..] {
      place = @add_junction(name)
      @sources.push(place)
    }
    ["junction", _, ..] => for name in words[1..] { _ = @add_junction(name) }
    ["pipe", name, from, to] => @add_pipe(name, from, to, none)
    ["pipe", name, from, to, "in", _, ..] => @add_pipe(name, from, to, words[5..].join(" "))
    ["pipe", ..] => fail refusal("expected `pipe NAME FROM TO [in STREET]`")
    ["valve", name, "on", pipe, "at", junction] => @add_valve(name, pipe, junction, true)
    ["valve", name, "on", pipe, "at", junction, "normally", "shut"] =>
      @add_valve(name, pipe, junction, false)
    ["valve", ..] => fail refusal("expected `valve NAME on PIPE at JUNCTION [normally shut]`")
    else => fail refusal("expected source, junction, pipe or valve, and then a name")
  }
}

fn Draft.add_place(edit self) -> Size {
  @place_count += 1
  @place_count - 1
}

fn Draft.add_junction(edit self, name: Str) -> Size {
  if @junctions.has(name) {
    fail refusal("there's already a junction or a source {name}")
  }

  place = @add_place()
  @junctions[name] = place
  place
}

// Junctions have to be declared, since a misspelled one would hide a way for water to reach a job.
fn Draft.junction(self, name: Str) -> Size {
  @junctions.get(name) else fail refusal("no junction or source {name} is declared above")
}

fn Draft.add_pipe(edit self, name: Str, from: Str, to: Str, take street: Text?) {
  if @pipes.has(name) { fail refusal("there's already a pipe {name}") }
  if from == to { fail refusal("both ends of pipe {name} are at {from}") }

  ends = [@junction(from), @junction(to)]
  place = @add_place()
  @pipes[name] = Pipe { name, place, first_link: @links.size, street }
  for junction in ends { @links.push(Link { pipe: place, junction }) }
}

fn Draft.add_valve(edit self, name: Str, pipe: Str, junction: Str, is_normally_open: Bool) {
  if @valves.has(name) { fail refusal("there's already a valve {name}") }

  link = @link_between(pipe, junction)
  if @valved_links.has(link) {
    fail refusal("pipe {pipe} already has a valve at {junction}")
  }

  @valved_links.add(link)
  @valves[name] = ValveSite { name, link, pipe, junction, is_normally_open }
}

fn Draft.link_between(self, pipe_name: Str, junction_name: Str) -> Size {
  pipe = @pipes.get(pipe_name) else fail refusal("no pipe {pipe_name} is declared above")
  junction = @junction(junction_name)
  for link in pipe.first_link..pipe.first_link + 2 {
    if @links[link].junction == junction { return link }
  }

  fail refusal("pipe {pipe_name} doesn't end at {junction_name}")
}

fn streets_of(pipes: Map<Text, Pipe>) -> List<Street> {
  var places = Map<Text, List<Size>>()
  for _, pipe in pipes {
    if pipe.street is some(street) { places.get_or_insert(street, []).push(pipe.place) }
  }

  places.map((name, on_street) => Street { name, pipes: on_street }).sorted_by(it => it.name[..])
}
