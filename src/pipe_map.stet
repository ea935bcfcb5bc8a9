// Reads the pipe map, which gives names to the network's places and links.
import ./input { refusal }
import ./network { Link, Network }

// A pipe's two ends are the links `first_link` and `first_link + 1`.
pub data Pipe { name: Text, place: Size, first_link: Size, street: Text? }
pub data Street { name: Text, pipes: List<Size> }
pub data ValveSite { name: Text, link: Size, pipe: Text, junction: Text, is_normally_open: Bool }

pub type PipeMap {
  pub readonly network: Network,
  pub readonly pipes: Map<Text, Pipe>,
  pub readonly valves: Map<Text, ValveSite>,
  pub readonly streets: List<Street>,  // In order of their names.
}
  claim are_sited(@valves, @pipes, @network.links)
  claim are_apart(@valves)
  claim are_streets_of(@streets, @pipes)

// Whether each valve is kept under its own name, and is on a link of the pipe that it names.
spec fn are_sited(valves: Map<Text, ValveSite>, pipes: Map<Text, Pipe>, links: [Link]) -> Bool {
  every name, site in valves {
    site.name == name
      and site.link < links.size
      and pipes.get(site.pipe) is some(pipe)
      and links[site.link].pipe == pipe.place
  }
}

// Whether each valve has a link to itself, so that it can't take on another one's position.
spec fn are_apart(valves: Map<Text, ValveSite>) -> Bool {
  every name, site in valves {
    every other_name, other in valves { site.link != other.link or name == other_name }
  }
}

// Whether each pipe's street is listed, with all of its pipes and no others.
spec fn are_streets_of(streets: [Street], pipes: Map<Text, Pipe>) -> Bool {
  (every _, pipe in pipes {
    if pipe.street is some(name) {
      any street in streets { street.name == name }
    }
  }) and every street in streets { holds_street(street.pipes, street.name, pipes) }
}

spec fn holds_street(places: [Size], street: Text, pipes: Map<Text, Pipe>) -> Bool {
  (every _, pipe in pipes { pipe.street != street or places.has(pipe.place) })
    and every place in places {
      any _, pipe in pipes { pipe.street == street and pipe.place == place }
    }
}

// Without a source every job would seem to be isolated.
pub data NoSource {}

// The part of a map that has been read so far.
type Draft {
  place_count: Size = 0,
  links: List<Link> = [],
  sources: List<Size> = [],
  junctions: Map<Text, Size> = Map(),  // Sources are junctions too.
  pipes: Map<Text, Pipe> = Map(),
  valves: Map<Text, ValveSite> = Map(),
  valved_links: Set<Size> = Set(),
}
  claim are_sited(@valves, @pipes, @links) and are_apart(@valves)
  claim every _, site in @valves { @valved_links.has(site.link) }
  claim every _, pipe in @pipes {
    pipe.first_link + 1 < @links.size
      and @links[pipe.first_link].pipe == pipe.place
      and @links[pipe.first_link + 1].pipe == pipe.place
  }

pub fn parse(text: Str) -> PipeMap {
  var draft = Draft {}
  input.each_statement(text, (_, words) => draft.add(words))
  if draft.sources.is_empty() { fail NoSource {} }

  streets = streets_of(draft.pipes)
  network = Network.new(draft.place_count, draft.links, draft.sources)
  PipeMap { network, pipes: draft.pipes, valves: draft.valves, streets }
}

fn Draft.add(edit self, words: [Str]) {
  match words {
    ["source", _, ..] => for name in words[1..] {
      place = @add_junction(name)
      @sources.push(place)
    }
    ["junction", _, ..] => for name in words[1..] { _ = @add_junction(name) }
    ["pipe", name, from, to] => @add_pipe(name, from, to, none)
    ["pipe", name, from, to, "in", _, ..] => {
      for word in words[5..] { refuse_comment(word) }
      @add_pipe(name, from, to, words[5..].join(" "))
    }
    ["pipe", ..] => fail refusal("expected `pipe NAME FROM TO [in STREET]`")
    ["valve", name, "on", pipe, "at", junction] => @add_valve(name, pipe, junction, true)
    ["valve", name, "on", pipe, "at", junction, "normally", "shut"] =>
      @add_valve(name, pipe, junction, false)
    ["valve", ..] => fail refusal("expected `valve NAME on PIPE at JUNCTION [normally shut]`")
    else => fail refusal("expected source, junction, pipe or valve, and then a name")
  }
}

// Where a statement can have any number of words, a comment would pass for more of them.
fn refuse_comment(word: Str) {
  if word.starts_with("#") or word.starts_with("--") {
    fail refusal("a comment needs a line of its own, which starts with #")
  }
}

fn Draft.add_place(edit self) -> Size {
  @place_count += 1
  @place_count - 1
}

fn Draft.add_junction(edit self, name: Str) -> Size {
  refuse_comment(name)
  if @junctions.has(name) {
    fail refusal("there's already a junction or a source {name}")
  }

  place = @add_place()
  @junctions[name] = place
  place
}

// Junctions have to be declared, since a misspelled one would hide a way for water to reach a job.
fn Draft.junction(self, name: Str) -> Size {
  @junctions.get(name) else fail refusal("no junction or source {name} is declared above")
}

fn Draft.add_pipe(edit self, name: Str, from: Str, to: Str, take street: Text?) {
  if @pipes.has(name) { fail refusal("there's already a pipe {name}") }
  if from == to { fail refusal("both ends of pipe {name} are at {from}") }

  ends = [@junction(from), @junction(to)]
  place = @add_place()
  @pipes[name] = Pipe { name, place, first_link: @links.size, street }
  for junction in ends { @links.push(Link { pipe: place, junction }) }
}

fn Draft.add_valve(edit self, name: Str, pipe: Str, junction: Str, is_normally_open: Bool) {
  if @valves.has(name) { fail refusal("there's already a valve {name}") }

  link = @link_between(pipe, junction)
  if @valved_links.has(link) {
    fail refusal("pipe {pipe} already has a valve at {junction}")
  }

  @valved_links.add(link)
  @valves[name] = ValveSite { name, link, pipe, junction, is_normally_open }
}

fn Draft.link_between(self, pipe_name: Str, junction_name: Str) -> Size {
  pipe = @pipes.get(pipe_name) else fail refusal("no pipe {pipe_name} is declared above")
  junction = @junction(junction_name)
  for link in pipe.first_link..pipe.first_link + 2 {
    if @links[link].junction == junction { return link }
  }

  fail refusal("pipe {pipe_name} doesn't end at {junction_name}")
}

fn streets_of(pipes: Map<Text, Pipe>) -> List<Street> {
  claim are_streets_of(result, pipes)

  var places = Map<Text, List<Size>>()
  for _, pipe in pipes {
    invariant every name, done in pipes {
      if not _rest.has(name) and done.street is some(street) {
        places.get(street) is some(found) and found.has(done.place)
      }
    }

    invariant every street, found in places {
      every place in found {
        any _, done in pipes { done.street == street and done.place == place }
      }
    }

    if pipe.street is some(street) { places.get_or_insert(street, []).push(pipe.place) }
  }

  places.map((name, on_street) => Street { name, pipes: on_street }).sorted_by(it => it.name[..])
}
