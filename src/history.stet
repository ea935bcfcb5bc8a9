// Works out how a valve or a job stands from its reports. Only their times matter, and not the
// order in which they came in. Where two have the same time and disagree, the safer reading wins.
import ./reports { JobReport, ValveAction, ValveReport }
import ./waterworks { Position, Valve }

// Whether there's a report of `action` that nothing has contradicted since, or at the same time. A
// repair may move the valve, so it has to be seen again, at that time or later.
spec fn is_confirmed(reports: [ValveReport], action: ValveAction) -> Bool {
  any seen in reports {
    seen.action == action and every other in reports {
      match other.action {
        :stuck => true
        :repaired => other.time <= seen.time
        :opened | :shut | :unconfirmed | :removed =>
          other.action == action or other.time < seen.time
      }
    }
  }
}

// Whether these reports leave a valve in this position, and stuck or not.
pub spec fn leave(reports: [ValveReport], valve: Valve) -> Bool {
  is_untouched = every report in reports { report.action == :stuck }
  is_shut = if is_untouched { not valve.is_normally_open } else { is_confirmed(reports, :shut) }
  is_open = if is_untouched { valve.is_normally_open } else { is_confirmed(reports, :opened) }

  (valve.position == :shut) == is_shut
    and (valve.position == :open) == is_open
    and valve.is_stuck == is_jammed(reports)
}

// The same for a valve whose normal position isn't known, which none stands for.
pub spec fn is_position(reports: [ValveReport], found: Position?) -> Bool {
  (found is none) == (every report in reports { report.action == :stuck })
    and (found == :shut) == is_confirmed(reports, :shut)
    and (found == :open) == is_confirmed(reports, :opened)
}

// Only a later repair clears a report that the valve is stuck.
pub spec fn is_jammed(reports: [ValveReport]) -> Bool {
  any jam in reports {
    jam.action == :stuck and none_since(reports, :repaired, jam.time)
  }
}

pub spec fn none_since(reports: [ValveReport], action: ValveAction, time: Moment) -> Bool {
  every report in reports { report.action != action or report.time <= time }
}

pub fn valve(reports: [ValveReport], is_normally_open: Bool) -> Valve {
  claim result.is_normally_open == is_normally_open and leave(reports, result)

  normal: Position = if is_normally_open { :open } else { :shut }
  Valve { is_normally_open, position: position(reports) else normal, is_stuck: is_stuck(reports) }
}

// The position that the reports leave a valve in, or none if they say nothing of that.
pub fn position(reports: [ValveReport]) -> Position? {
  claim is_position(reports, result)

  opened = latest(reports, :opened)
  shut = latest(reports, :shut)
  repaired = latest(reports, :repaired)

  // Nobody knows how a valve stands if it was removed and is on the map again.
  doubted = later(latest(reports, :unconfirmed), latest(reports, :removed))
  if is_after(shut, opened) and is_after(shut, doubted) and not is_after(repaired, shut) {
    :shut
  } else if is_after(opened, shut)
      and is_after(opened, doubted)
      and not is_after(repaired, opened) {
    :open
  } else if opened is none and shut is none and doubted is none and repaired is none {
    none
  } else {
    :unconfirmed
  }
}

pub fn is_stuck(reports: [ValveReport]) -> Bool {
  claim result == is_jammed(reports)

  stuck = latest(reports, :stuck)
  stuck is not none and not is_after(latest(reports, :repaired), stuck)
}

// Whether this is one of the reports, and still helps to explain how the valve stands.
pub spec fn is_reason(reports: [ValveReport], is_normally_open: Bool, report: ValveReport) -> Bool {
  (any known in reports { known == report }) and match report.action {
    :stuck => none_since(reports, :repaired, report.time)
    :opened => not is_normally_open and none_since(reports, :shut, report.time)
    :shut => is_normally_open and none_since(reports, :opened, report.time)
    :unconfirmed | :repaired | :removed =>
      none_since(reports, if is_normally_open { :opened } else { :shut }, report.time)
  }
}

// The reports that explain how the valve stands, oldest first: those since it was last seen in its
// normal position, and any that it's stuck which no repair has cleared.
pub fn reasons(reports: [ValveReport], is_normally_open: Bool) -> List<ValveReport> {
  claim every report: ValveReport {
    result.has(report) == is_reason(reports, is_normally_open, report)
  }

  normal: ValveAction = if is_normally_open { :opened } else { :shut }
  restored = latest(reports, normal)
  repaired = latest(reports, :repaired)
  current = reports.filter(report => {
    cleared = if report.action == :stuck { repaired } else { restored }
    report.action != normal and not is_after(cleared, report.time)
  })

  current.sorted_by(report => report.time)
}

// Whether each of the reports is a removal, or has a later one.
pub spec fn are_retired(reports: [ValveReport]) -> Bool {
  every report in reports {
    report.action == :removed
      or any removal in reports { removal.action == :removed and removal.time > report.time }
  }
}

// The time that a removal has to be later than, or none if no report is still waiting for one.
pub fn outstanding(reports: [ValveReport]) -> Moment? {
  claim (result is none) == are_retired(reports)
  claim if result is some(time) {
    (any report in reports { report.time == time })
      and every report in reports { report.time <= time }
  }

  last = reports.filter(report => report.action != :removed).max_by(report => report.time)?.time
  if is_after(latest(reports, :removed), last) { none } else { last }
}

// Whether the job has been started, and not finished since.
pub spec fn is_unfinished(reports: [JobReport]) -> Bool {
  any start in reports {
    start.action is :started(_)
      and every other in reports { other.action is :started(_) or other.time <= start.time }
  }
}

pub fn is_active(reports: [JobReport]) -> Bool {
  claim result == is_unfinished(reports)

  start = reports.filter(report => report.action is :started(_)).max_by(report => report.time)?.time
  finish = reports.filter(report => report.action is :finished).max_by(report => report.time)?.time
  start is not none and not is_after(finish, start)
}

fn latest(reports: [ValveReport], action: ValveAction) -> Moment? {
  claim match result {
    none => every report in reports { report.action != action }
    some(time) => (any report in reports { report.action == action and report.time == time })
      and every report in reports { report.action != action or report.time <= time }
  }

  reports.filter(report => report.action == action).max_by(report => report.time)?.time
}

fn later(first: Moment?, second: Moment?) -> Moment? {
  if is_after(first, second) { first } else { second }
}

// Whether the first thing has happened, and the second hasn't since or at the same time.
fn is_after(first: Moment?, second: Moment?) -> Bool {
  time = first else return false
  if second is some(other) { time > other } else { true }
}

// Only a new report that a valve is opened or shut can confirm it.
pub proof fn stays_unconfirmed(earlier: [ValveReport], reports: [ValveReport], was: Valve) {
  require leave(earlier, was), was.position == :unconfirmed
  require every report in earlier { reports.has(report) }
  require every report in reports { earlier.has(report) or report.action is not :opened | :shut }
  claim every found: Valve {
    if leave(reports, found) { found.position == :unconfirmed }
  }
}
