import ./samples { Fitting, Place, works_of }

// A network whose first link has a boundary valve.
fn with_boundary(joints: [(Place, Fitting, Place)]) -> Waterworks {
  var works = works_of(joints)
  if edit works.valves[0] is some(valve) { valve.is_normally_open = false }
  works
}

test "an open boundary valve is ready once the usual supply is back, unless it's reserved" {
  works = with_boundary([(1, :open, 0), (1, each(Fitting.open, Fitting.stuck_open), 0)])
  expect ready_valves(works, [], Set()) == [0]
  expect ready_valves(works, [], Set.of([Size(0)])) == []
}

test "a boundary valve that isn't reliably open isn't ready" {
  fitting: Fitting = each(:shut, :unconfirmed, :stuck_open, :stuck_shut)
  expect ready_valves(with_boundary([(1, fitting, 0), (1, :open, 0)]), [], Set()) == []
}

test "it stays open while the usual supply is shut, unconfirmed or waiting to be shut" {
  usual: Fitting = each(:shut, :stuck_shut, :unconfirmed)
  expect ready_valves(with_boundary([(1, :open, 0), (1, usual, 0)]), [], Set()) == []
  expect ready_valves(with_boundary([(1, :open, 0), (1, :open, 0)]), [1], Set()) == []
}

test "a pipe that's normally dry doesn't keep it open" {
  expect ready_valves(with_boundary([(1, :open, 0)]), [], Set()) == [0]
}

test "a pipe at risk only keeps it open if no shut valve or safe place is between them" {
  between: Fitting = each(:open, :unconfirmed, :shut, :stuck_shut)
  works = with_boundary([(1, :open, 2), (1, :bare, 0), (3, between, 2), (3, :shut, 0)])
  expect ready_valves(works, [], Set()).is_empty() == (between is :open | :unconfirmed)

  beyond_safety = with_boundary([(1, :open, 2), (1, :bare, 0), (3, :unconfirmed, 0)])
  expect ready_valves(beyond_safety, [], Set()) == [0]
}
