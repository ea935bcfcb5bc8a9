// Small networks for tests. Place 0 is the source, and links are numbered in the order given.
import ./network { Link, Network }
import ./waterworks { Valve, Waterworks }

pub const place_count = 6
pub type Place = Int where 0 <= it < place_count

// What a link has on it. Each valve is normally open.
pub type Fitting = bare | open | shut | unconfirmed | stuck_open | stuck_shut

pub fn works_of(joints: [(Place, Fitting, Place)]) -> Waterworks {
  links = joints.map(((pipe, _, junction)) => Link { pipe, junction })
  Waterworks {
    network: Network.new(place_count, links, [0]),
    valves: joints.map(it => valve_of(it.1)),
  }
}

fn valve_of(fitting: Fitting) -> Valve? {
  position: waterworks.Position = match fitting {
    :bare => return none
    :open | :stuck_open => :open
    :shut | :stuck_shut => :shut
    :unconfirmed => :unconfirmed
  }

  Valve { is_normally_open: true, position, is_stuck: fitting is :stuck_open | :stuck_shut }
}
