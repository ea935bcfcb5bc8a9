// The network with its valves as they really stand, and which links let water through.
import ./network { Network }

pub type Position = open | shut | unconfirmed
pub data Valve { is_normally_open: Bool, position: Position, is_stuck: Bool }

pub fn Valve.is_normal(self) -> Bool {
  claim result
    == (not @is_stuck and @position != :unconfirmed and (@position == :open) == @is_normally_open)

  not @is_stuck and @position == if @is_normally_open { :open } else { :shut }
}

// `valves` has an entry for each link, so a valve is known by its link's number.
pub data Waterworks { network: Network, valves: List<Valve?> }
  where valves.size == network.links.size

// What to assume of the valves. Reopening is judged by the first, supply by the next two, and
// isolation by the last two.
pub type View =
  | reliably  // Water only passes valves that are known to be open, and aren't stuck.
  | surely    // It passes those that are stuck open too.
  | possibly  // It passes the unconfirmed ones too.
  | at_worst  // It also leaks past those that are stuck shut.
  | all_shut  // As at worst, but after every valve that can be relied on has been shut.

pub table lets_through(view: View, position: Position, is_stuck: Bool) -> Bool {
  :at_worst or :all_shut | _            | true => true
  :reliably              | _            | true => false
  :reliably or :surely   | :unconfirmed | _    => false
  _                      | :unconfirmed | _    => true
  :all_shut              | :open        | _    => false
  _                      | :open        | _    => true
  _                      | :shut        | _    => false
}

// Claims about supply and isolation are stated by these views, so this says what each one means.
claim every position: Position {
  every is_stuck: Bool {
    lets_through(:reliably, position, is_stuck) == (position == :open and not is_stuck)
      and lets_through(:surely, position, is_stuck) == (position == :open)
      and lets_through(:possibly, position, is_stuck) == (position != :shut)
      and lets_through(:at_worst, position, is_stuck) == (is_stuck or position != :shut)
      and lets_through(:all_shut, position, is_stuck) == (is_stuck or position == :unconfirmed)
  }
}

// Whether the link has a valve that's neither stuck nor unconfirmed, and is in this position.
pub fn Waterworks.is_reliably(self, link: Size, position: Position) -> Bool {
  link < @valves.size
    and @valves[link] is some(valve)
    and valve.position == position
    and position != :unconfirmed
    and not valve.is_stuck
}

// Whether the link has a valve that's normally shut.
pub fn Waterworks.is_boundary(self, link: Size) -> Bool {
  claim result == (link < @valves.size and @valves[link]?.is_normally_open == false)

  link < @valves.size and @valves[link] is some(valve) and not valve.is_normally_open
}

// Whether the link has a valve that's stuck or unconfirmed.
pub spec fn Waterworks.is_doubtful(self, link: Size) -> Bool {
  link < @valves.size
    and @valves[link] is some(valve)
    and (valve.is_stuck or valve.position == :unconfirmed)
}

// Whether each link lets water through, after a crew has shut the valves in `shut`.
pub spec fn Waterworks.passing(self, view: View, shut: [Size]) -> [Bool] {
  range_list(0, @valves.size).map(
    link => not shut.has(link) and match @valves[link] {
      some(valve) => lets_through(view, valve.position, valve.is_stuck)
      none => true
    }
  )
}

pub fn Waterworks.passes(self, view: View, shut: [Size]) -> List<Bool> {
  require shut.all(link => link < @valves.size)
  claim result == @passing(view, shut)

  var passes = @valves.map(slot => match slot {
    some(valve) => lets_through(view, valve.position, valve.is_stuck)
    none => true
  })

  for link in shut { passes[link] = false }
  passes
}

// Whether shutting every valve that can be relied on would leave the place no way to get water.
pub spec fn Waterworks.can_isolate(self, place: Int) -> Bool {
  not @network.feeds(@passing(:all_shut, []), place)
}

// Marks the places that can be isolated.
pub fn Waterworks.isolatable_places(self) -> List<Bool> {
  claim result.size == @network.place_count
  claim every place in 0..result.size { result[place] == @can_isolate(place) }

  @network.fed(@passes(:all_shut, [])).map(is_fed => not is_fed)
}

// Whether `flow` could be what the links really do, after a crew has shut the valves in `shut`. A
// valve that's stuck or unconfirmed may do anything. This doesn't use the views, so that
// claims about harm don't share a mistake in their table.
pub spec fn Waterworks.could_be(self, flow: [Bool], shut: [Size]) -> Bool {
  flow.size == @valves.size and every link, slot in @valves {
    match slot {
      none => flow[link]
      some(Valve { position: :open, is_stuck: false, .. }) => flow[link] == not shut.has(link)
      some(Valve { position: :shut, is_stuck: false, .. }) => not flow[link]
      some(_) => true
    }
  }
}

// Whether `after` is `before` with the valves on these links open, and nothing else changed.
spec fn are_opened(after: [Valve?], before: [Valve?], links: [Size]) -> Bool {
  after.size == before.size and every link, slot in before {
    if slot is some(valve) and links.has(link) {
      after[link] == Valve { ..valve, position: :open }
    } else {
      after[link] == slot
    }
  }
}

// How the network would stand with these valves opened.
pub fn Waterworks.with_open(self, links: [Size]) -> Waterworks {
  claim identical(result.network, @network) and are_opened(result.valves, @valves, links)

  var valves = copy @valves
  for link in links {
    if edit valves[link] is some(valve) { valve.position = :open }
  }

  Waterworks { network: @network, valves }
}

// The numbers of the links that pass the test, in order.
pub fn Waterworks.links_where(self, test: fn(Size) -> Bool) -> List<Size> {
  claim every link in result { link < @valves.size and test(link) }
  claim every link in 0..@valves.size {
    if test(link) { result.has(link) }
  }

  var found = List<Size>()
  for link in 0..@valves.size {
    if test(link) { found.push(link) }
  }

  found
}
