import ./samples { Fitting, works_of }

// The advice for jobs on these pipes, with their shutoffs waiting and no valve reserved.
fn advice_for(works: Waterworks, jobs: [Size]) -> Advice {
  advise(works, jobs, jobs.flat_map(pipe => shutoff.valves_to_shut(works, pipe) else []), Set())
}

test "a forgotten valve is ready, unless it's reserved, stuck or normally shut" {
  var works = works_of([
    (0, :shut, 1),
    (0, :shut, 2),
    (0, :stuck_shut, 3),
    (0, :unconfirmed, 4),
    (0, :shut, 5),
  ])
  works.valves[4] = waterworks.Valve { is_normally_open: false, position: :shut, is_stuck: false }
  expect advise(works, [], [], Set.of([Size(1)])).ready == [0, 3]
}

test "of two shut valves in a row, the one beside the job is held" {
  works = works_of([(0, :shut, 1), (1, :shut, 2)])
  expect advice_for(works, [2]) == Advice { held: [[1]], ready: [0] }
}

test "a valve is held if only a doubtful one is between it and the job" {
  doubtful: Fitting = each(:stuck_shut, :unconfirmed)
  expect advice_for(works_of([(0, :shut, 1), (1, doubtful, 2)]), [2])
    == Advice { held: [[0]], ready: if doubtful == :unconfirmed { [1] } else { [] } }
}

test "a new break holds the valves that its shutoff counts on, and no others" {
  works = works_of([(0, :open, 1), (1, :shut, 0), (0, :shut, 2)])
  expect advice_for(works, [1]) == Advice { held: [[1]], ready: [2] }
}

test "a job that's dry behind a stuck valve isn't flooded before its shutoff is made" {
  works = works_of([(0, :stuck_shut, 1), (0, :shut, 1), (1, :open, 2)])
  expect shutoff.valves_to_shut(works, 2) == [2]
  expect advice_for(works, [2]).ready == []
}

test "a job that goes dry partway through its shutoff isn't flooded by a ready valve" {
  doubtful: Fitting = each(:unconfirmed, :stuck_open)
  works = works_of([(0, :open, 1), (1, :open, 2), (2, doubtful, 0), (2, :shut, 0)])
  expect shutoff.valves_to_shut(works, 1) == [0, 1]
  expect advice_for(works, [1]).ready == []
}

test "a job that's dry behind a valve that jammed as it was being shut isn't flooded" {
  works = works_of([(0, :stuck_open, 1), (0, :shut, 1), (1, :open, 2)])
  expect advice_for(works, [2]).ready == []
}

test "a valve that's beyond a place that can't go dry is ready while a break is running" {
  works = works_of([(0, :open, 1), (1, :open, 2), (2, :open, 0), (2, :shut, 3)])
  expect advice_for(works, [1]) == Advice { held: [[]], ready: [3] }
}

test "an unconfirmed valve isn't ready if it's reserved, stuck or normally shut" {
  var works = works_of(List.filled(4, (0, :unconfirmed, 1)))
  works.valves[2] = Valve { is_normally_open: true, position: :unconfirmed, is_stuck: true }
  works.valves[3] = Valve { is_normally_open: false, position: :unconfirmed, is_stuck: false }
  expect advise(works, [], [], Set.of([Size(1)])).ready == [0]
}

test "an unconfirmed valve that may be keeping a job dry is only ready once the job is isolated" {
  expect advice_for(works_of([(0, :open, 1), (1, :unconfirmed, 2)]), [2]).ready == []
  expect advice_for(works_of([(0, :shut, 1), (1, :unconfirmed, 2)]), [2]).ready == [1]
}

test "of the unconfirmed valves around a job, those that can't bring it water are ready" {
  first: Fitting = each(:open, :stuck_shut)
  works = works_of([
    (0, first, 1),
    (1, :unconfirmed, 2),
    (2, :unconfirmed, 3),
    (1, :unconfirmed, 4),
    (4, :unconfirmed, 1),
  ])

  // Behind a stuck valve the job can't be isolated, so it keeps them all back.
  expect advice_for(works, [2]).ready == if first == :open { [2, 3, 4] } else { [] }
}

test "an unconfirmed valve is ready if water gets past it anyway" {
  expect advice_for(works_of([(0, :open, 1), (1, :unconfirmed, 2), (1, :bare, 2)]), [2]).ready
    == [1]
}

test "a job that can't be isolated keeps back each unconfirmed valve that may lead to it" {
  expect advice_for(works_of([(0, :bare, 1), (1, :unconfirmed, 0)]), [1]).ready == []

  between: Fitting = each(Fitting.all)
  works = works_of([(0, :bare, 1), (0, between, 2), (2, :unconfirmed, 3), (4, :unconfirmed, 5)])
  expect advice_for(works, [1]).ready == if between == :shut { [2, 3] } else { [3] }
}

test "two unconfirmed valves that could only flood a job together are both kept back" {
  works = works_of([(0, :unconfirmed, 1), (1, :unconfirmed, 2)])
  expect advice_for(works, [2]).ready == []
}
