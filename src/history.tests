// Makes reports from pairs of a minute and an action.
fn log(events: [(Int, ValveAction)]) -> List<ValveReport> {
  events.map(((minute, action)) => ValveReport { time: Moment.epoch() + 1m * minute, action })
}

fn position_after(events: [(Int, ValveAction)]) -> Position { valve(log(events), true).position }

fn is_stuck_after(events: [(Int, ValveAction)]) -> Bool { valve(log(events), true).is_stuck }

test "a valve with no reports is in its normal position" {
  expect valve([], true) == Valve { is_normally_open: true, position: :open, is_stuck: false }
  expect valve([], false) == Valve { is_normally_open: false, position: :shut, is_stuck: false }
}

test "the latest report wins, even if an older one comes in after it" {
  expect position_after([(2, :opened), (1, :shut)]) == :open
  expect position_after([(1, :unconfirmed), (2, :shut)]) == :shut
  expect position_after([(1, :shut), (2, :unconfirmed)]) == :unconfirmed
}

test "reports that disagree about the same moment leave the valve unconfirmed" {
  expect position_after([(1, :shut), (1, :opened)]) == :unconfirmed
}

test "a valve stays stuck where it was until it's repaired, and then has to be seen again" {
  expect position_after([(1, :shut), (2, :stuck)]) == :shut
  expect is_stuck_after([(1, :stuck), (2, :shut)]) and is_stuck_after([(1, :stuck), (1, :repaired)])
  expect not is_stuck_after([(1, :stuck), (2, :repaired)])
  expect position_after([(1, :shut), (2, :repaired)]) == :unconfirmed
  expect position_after([(2, :shut), (2, :repaired)]) == :shut
}

test "a removed valve is unconfirmed until it's seen later, and stays stuck until it's repaired" {
  seen: ValveAction = each(:opened, :shut)
  expect position_after([(each(1, 2), seen), (2, :removed)]) == :unconfirmed
  expect position_after([(1, :stuck), (2, :removed)]) == :unconfirmed
  expect position_after([(2, :removed), (3, seen)]) == position_after([(3, seen)])
  expect is_stuck_after([(1, :stuck), (2, :removed), (3, seen)])
  expect not is_stuck_after([(1, :stuck), (2, :removed), (3, :repaired)])
}

test "reasons last until the valve is back to normal" {
  events = log([
    (5, :unconfirmed),
    (0, :stuck),
    (1, :repaired),
    (1, :shut),
    (2, :stuck),
    (3, :opened),
    (4, :shut),
    (6, :shut),
  ])
  expect reasons(events, true) == log([(2, :stuck), (4, :shut), (5, :unconfirmed), (6, :shut)])
}

test "a job is active until a later finish, and can be started again" {
  start = JobReport { time: Moment.epoch(), action: :started("P1") }
  finish = JobReport { time: start.time + 1m, action: :finished }
  expect is_active([start]) and not is_active([finish, start]) and not is_active([])
  expect is_active([start, finish, JobReport { ..start, time: finish.time + each(0m, 1m) }])
}
