import ./samples { Fitting, works_of }

// The advice for jobs on these pipes, with their shutoffs waiting and no valve reserved.
fn advice_for(works: Waterworks, jobs: [Size]) -> Advice {
  advise(works, jobs, jobs.flat_map(pipe => shutoff.valves_to_shut(works, pipe) else []), Set())
}

test "a forgotten valve is ready, unless it's reserved, stuck, unconfirmed or normally shut" {
  var works = works_of([
    (0, :shut, 1),
    (0, :shut, 2),
    (0, :stuck_shut, 3),
    (0, :unconfirmed, 4),
    (0, :shut, 5),
  ])
  works.valves[4] = waterworks.Valve { is_normally_open: false, position: :shut, is_stuck: false }
  expect advise(works, [], [], Set.of([Size(1)])).ready == [0]
}

test "of two shut valves in a row, the one beside the job is held" {
  works = works_of([(0, :shut, 1), (1, :shut, 2)])
  expect advice_for(works, [2]) == Advice { held: [[1]], ready: [0] }
}

test "a valve is held if only a doubtful one is between it and the job" {
  doubtful: Fitting = each(:stuck_shut, :unconfirmed)
  expect advice_for(works_of([(0, :shut, 1), (1, doubtful, 2)]), [2]).ready == []
}

test "a new break holds the valves that its shutoff counts on, and no others" {
  works = works_of([(0, :open, 1), (1, :shut, 0), (0, :shut, 2)])
  expect advice_for(works, [1]) == Advice { held: [[1]], ready: [2] }
}

test "a job that's dry behind a stuck valve isn't flooded before its shutoff is made" {
  works = works_of([(0, :stuck_shut, 1), (0, :shut, 1), (1, :open, 2)])
  expect shutoff.valves_to_shut(works, 2) == [2]
  expect advice_for(works, [2]).ready == []
}

test "a job that goes dry partway through its shutoff isn't flooded by a ready valve" {
  doubtful: Fitting = each(:unconfirmed, :stuck_open)
  works = works_of([(0, :open, 1), (1, :open, 2), (2, doubtful, 0), (2, :shut, 0)])
  expect shutoff.valves_to_shut(works, 1) == [0, 1]
  expect advice_for(works, [1]).ready == []
}

test "a job that's dry behind a valve that jammed as it was being shut isn't flooded" {
  works = works_of([(0, :stuck_open, 1), (0, :shut, 1), (1, :open, 2)])
  expect advice_for(works, [2]).ready == []
}

test "a valve that's beyond a place that can't go dry is ready while a break is running" {
  works = works_of([(0, :open, 1), (1, :open, 2), (2, :open, 0), (2, :shut, 3)])
  expect advice_for(works, [1]) == Advice { held: [[]], ready: [3] }
}
