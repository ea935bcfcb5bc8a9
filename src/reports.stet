// Reads what crews report about valves and jobs.
import json { Json }
import time
import ./input { refusal }

pub type ValveAction = opened | shut | unconfirmed | stuck | repaired | removed
pub type JobAction = started(pipe: Text) | finished

pub data ValveReport { time: Moment, action: ValveAction, job: Text? = none, note: Text? = none }
pub data JobReport { time: Moment, action: JobAction, note: Text? = none }
pub ValveReport is Json
pub JobReport is Json

pub type Report = valve(name: Text, report: ValveReport) | job(name: Text, report: JobReport)

// What a report is about. A valve and a job may have the same name.
pub type Subject = valve(name: Text) | job(name: Text)

pub fn Report.subject(self) -> Subject {
  match self {
    :valve(name, _) => :valve(name)
    :job(name, _) => :job(name)
  }
}

pub fn Report.time(self) -> Moment {
  match self {
    :valve(_, about) => about.time
    :job(_, about) => about.time
  }
}

// A report, and where it was read.
pub data Entry { file: Text, line_number: Int, report: Report }

pub fn parse(file: Str, text: Str) -> List<Entry> {
  var entries = List<Entry>()
  input.each_statement(text, (line_number, words) => {
    entries.push(Entry { file, line_number, report: parse_report(words) })
  })

  entries
}

fn parse_report(words: [Str]) -> Report {
  dashes = words.find("--") else words.size
  note: Text? = if dashes + 1 < words.size { words[dashes + 1..].join(" ") } else { none }
  [stamp, verb, name, ..] =
    words[..dashes] else fail refusal("expected a time, what happened and a name")
  at = time.parse(stamp) else fail refusal("{stamp} isn't a time such as 2027-01-09T08:30:00Z")

  rest = words[3..dashes]
  if verb == "started" {
    ["on", pipe] = rest else fail refusal("expected `TIME started JOB on PIPE [-- NOTE]`")
    return :job(name, JobReport { time: at, action: :started(pipe), note })
  }

  if verb == "finished" {
    if not rest.is_empty() { fail refusal("expected `TIME finished JOB [-- NOTE]`") }
    return :job(name, JobReport { time: at, action: :finished, note })
  }

  action = ValveAction.from_name(verb) else fail refusal(
    "expected opened, shut, unconfirmed, stuck, repaired, removed, started or finished"
  )

  if action == :removed and not rest.is_empty() {
    fail refusal("expected `TIME removed VALVE [-- NOTE]`")
  }

  job: Text? = match rest {
    [] => none
    ["for", job_name] => job_name
    else => fail refusal("expected `TIME {verb} VALVE [for JOB] [-- NOTE]`")
  }

  :valve(name, ValveReport { time: at, action, job, note })
}
