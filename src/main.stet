// valves MAP LEDGER [REPORTS]... [--create] [--back-feed JOB]
//
// Adds the reports to the ledger, and prints how the network stands.
import cli
import io
import json
import system
import ./back_feed
import ./briefing { Briefing }
import ./history
import ./input { BadLine }
import ./ledger { Backdated, BadReport, Ledger }
import ./pipe_map { NoSource, PipeMap }
import ./plan
import ./reports { Entry }
import ./situation { MissingFromMap, Situation }

// Records crews' reports in the ledger, and prints shutoff lists, the streets that would lose water
// and the valves that are ready to reopen.
data Options {
  map: cli.File,            // the pipe map
  ledger: cli.File,         // where reports are kept between runs
  reports: List<cli.File>,  // files of reports to add
  create: Bool,             // start a ledger if there isn't one
  back_feed: Text?,         // print only how to supply the streets that this job cuts off
}

Options is cli.Cli {
  map as "MAP", ledger as "LEDGER", reports as "REPORTS", back_feed as "--back-feed JOB"
}

// Plans are only made from the map that was read, and the ledger with this run's reports in it.
claim before plan.make(map, standing) {
  last read_map returned parsed
    and identical(parsed, map)
    and last Ledger.with_entries returned book
    and standing.describes(map, book)
}

claim before back_feed.make(map, standing, _) {
  last read_map returned parsed
    and identical(parsed, map)
    and last Ledger.with_entries returned book
    and standing.describes(map, book)
}

// No plan leaves out a report about a valve, unless that valve has since been reported removed.
claim before plan.make(map, _) {
  last Ledger.with_entries returned book and situation.accounts_for_valves(map, book)
}

// Nothing is planned until the reports are saved, and no file is written in any other way.
claim before plan.make(_, _) { io.update returned _ }
claim never uses files except [files.read, io.update]

// A run only warns of a report's date once it has saved that report.
claim before briefing.warnings(_) { io.update returned _ }

// Why a run stopped, in words for the user.
data Stop { message: Text }

fn read_map(file: cli.File) -> PipeMap {
  pipe_map.parse(io.read_text(file.path())) catch e {
    fail match e {
      BadLine(bad) => Stop { message: "{file.text()}:{bad.line_number}: {bad.reason}" }
      NoSource(_) => Stop { message: "{file.text()}: the map has no source" }
      io.Error(error) => Stop { message: "{error.unquoted()}" }
    }
  }
}

fn read_reports(file: cli.File) -> List<Entry> {
  reports.parse(file.text(), io.read_text(file.path())) catch BadLine(bad) {
    fail Stop { message: "{file.text()}:{bad.line_number}: {bad.reason}" }
  }
}

fn decode_ledger(saved: [u8]?, options: Options) -> Ledger {
  // A ledger that exists is never passed over.
  claim if succeeds and saved is some(bytes) { json.decode_saved<Ledger>(bytes) == result }

  name = options.ledger.text()
  if saved is some(bytes) {
    return json.decode_saved<Ledger>(bytes) catch e {
      fail Stop { message: "{name} can't be read as a ledger: {e}" }
    }
  }

  // A mistyped name mustn't pass for a network in which every valve is in its normal position.
  if not options.create {
    fail Stop { message: "there's no ledger {name}. To start one, add --create" }
  }

  Ledger.new()
}

// Adds the reports, all or none, while other runs wait, and warns of any that may be misdated.
// Returns how the network then stands.
fn record(options: Options, map: PipeMap) -> Situation {
  var entries = List<Entry>()
  for file in options.reports { entries.append(read_reports(file)) }

  var standing: Situation? = none, backdated = List<Backdated>()
  now = Clock.now()
  io.update(options.ledger.path(), saved => {
    // What's saved is the ledger that the plan is made from, and the map accounts for its valves.
    claim if succeeds {
      last Ledger.with_entries returned kept
        and json.spells(result, kept)
        and situation.accounts_for_valves(map, kept)
    }

    // Nothing is saved if a back-feed was asked for, and its job isn't active.
    claim if succeeds and options.back_feed is some(job) {
      last Ledger.with_entries returned kept and history.is_unfinished(kept.of_job(job))
    }

    earlier = decode_ledger(saved, options)
    book = earlier.with_entries(entries, map, now)
    found = situation.of(map, book, earlier)
    if options.back_feed is some(job) and found.find_job(job) is none {
      fail Stop { message: "job {job} isn't active, so it has no back-feed" }
    }

    standing = found
    backdated = earlier.backdated(entries)
    json.encode(book).into_bytes()
  })

  if not backdated.is_empty() { io.print_error(briefing.warnings(backdated)) }
  standing else panic("an update that succeeds has run its function")
}

fn run(options: Options) -> Briefing {
  // Once the ledger has been saved, the run can't be refused.
  claim if io.update returned _ { succeeds }

  map = read_map(options.map)
  standing = record(options, map)
  name = options.back_feed else return briefing.write(map, standing, Clock.now())
  job = standing.find_job(name) else panic("a run is refused if its job isn't active")
  briefing.write_back_feed(map, standing, job)
}

fn main() -> u8 {
  options = cli.read<Options>("valves") catch e { return cli.report(e) }
  output = run(options) catch e {
    return report_error(2, match e {
      Stop(stop) => stop.message
      BadReport(bad) => "{bad.file}:{bad.line_number}: {bad.reason}"
      MissingFromMap(missing) => {
        io.print_error(briefing.refusal(missing))
        return 2
      }
      io.Error(error) => "{error.unquoted()}"
    })
  }

  io.with_stdout(add => add(output.text)) catch e {
    return report_error(3, "the reports are recorded, but the output is incomplete: {e.text()}")
  }

  if output.can_isolate_jobs_shown { 0 } else { 1 }
}

fn report_error(exit_code: u8, message: Str) -> u8 {
  io.report(exit_code, "valves: {system.unquoted_line(message)}")
}
