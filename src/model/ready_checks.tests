// Checks the valves that are ready to reopen or to shut again against the model's town.
import ./output { valves_under }
import ./town { Town, Valve }

// The list has just the valves that the rules give. Whatever those say, it also wets no job, and
// leaves nobody without water for no reason.
pub fn check_ready_to_reopen(town: Town, ready: [Int], shutoffs: Map<Int, List<Int>>) {
  waiting = shutoffs.values().flat_map(shut => shut)
  for end, valve in town.valves {
    expect ready.has(end)
      == if town.is_worth_a_visit(valve) {
        not town.is_kept_back(end, ready + waiting)
      } else {
        town.is_free(valve) and town.jobs_touched(end, valve, shutoffs).is_empty()
      }
  }

  if not ready.is_empty() { town.check_no_job_is_wetted(ready, waiting) }
  town.check_none_is_held_needlessly(ready)
}

// Whether it's reliably shut, is normally open, and isn't reserved.
fn Town.is_free(self, valve: Valve) -> Bool {
  valve.is_trusted()
    and valve.position == :shut
    and not valve.is_boundary
    and @jobs_of(valve).is_empty()
}

// Whether it's unconfirmed, is normally open, and is neither stuck nor reserved.
fn Town.is_worth_a_visit(self, valve: Valve) -> Bool {
  valve.position == :unknown
    and not valve.is_stuck
    and not valve.is_boundary
    and @jobs_of(valve).is_empty()
}

// Whether the unconfirmed valve could be keeping a job dry, or leads to one that can't be isolated.
fn Town.is_kept_back(self, end: Int, listed: [Int]) -> Bool {
  @could_flood(end, listed)
    or @active_jobs.any(job => not @can_isolate(job % 8) and @may_lead_to(end, job % 8))
}

// Whether opening this valve could wet a dry job, however the listed and the doubtful ones stand.
fn Town.could_flood(self, end: Int, listed: [Int]) -> Bool {
  unsettled = @valves_where((at, it) => at != end and (listed.has(at) or not it.is_trusted()))
  open = @valves_where((at, it) => it.position == :open and not unsettled.has(at))
  @active_jobs.any(job => @could_wet(end, job % 8, open, unsettled))
}

// Tries each of the unsettled valves shut and open, for as long as the answer could be yes.
fn Town.could_wet(self, end: Int, pipe: Int, open: [Int], unsettled: [Int]) -> Bool {
  if @wet_places((at, _) => open.has(at))[pipe] { return false }
  if not @wet_places((at, _) => at == end or open.has(at) or unsettled.has(at))[pipe] {
    return false
  }

  next = unsettled.first() else return true
  @could_wet(end, pipe, open, unsettled[1..])
    or @could_wet(end, pipe, open + [next], unsettled[1..])
}

// The ready valves wet no job that's dry when all of the listed and the doubtful valves are shut,
// or all but one.
fn Town.check_no_job_is_wetted(self, ready: [Int], listed: [Int]) {
  unsettled = @valves_where((end, valve) => listed.has(end) or not valve.is_trusted())
  for passing in [List<Int>()] + unsettled.map(end => List.filled(1, end)) {
    open =
      passing + @valves_where((end, valve) => valve.position == :open and not unsettled.has(end))
    before = @wet_places((end, _) => open.has(end))
    after = @wet_places((end, _) => open.has(end) or ready.has(end))
    expect @active_jobs.all(job => before[job % 8] or not after[job % 8])
  }
}

// A free valve that would bring water back is held only for the sake of a job.
fn Town.check_none_is_held_needlessly(self, ready: [Int]) {
  for end in @valves_where((_, valve) => @is_free(valve)) {
    gives_water = @wet_places((at, it) => at == end or it.position == :open)[..8]
      != @wet_places((_, it) => it.position == :open)[..8]
    is_harmless = @active_jobs.all(job => not @may_be_wet(job % 8, [], [end]))
    if @active_jobs.is_empty() or (gives_water and is_harmless) { expect ready.has(end) }
  }
}

pub fn check_shutting_again(town: Town, output: Str, listed: [Int]) {
  safe = town.wet_places(
    (end, it) => it.position == :open and not it.is_boundary and not listed.has(end)
  )
  normal = town.wet_places((_, it) => not it.is_boundary)
  expected = town.valves_where((end, valve) => {
    reached = town.spread(
      town.sides(end).filter(place => not safe[place]),
      at => town.valves.get(at)?.position != :shut and town.sides_in(at, safe) == 0,
    )
    valve.is_boundary
      and valve.is_trusted()
      and valve.position == :open
      and town.jobs_of(valve).is_empty()
      and town.pipes_where(n => reached[n] and normal[n]).is_empty()
  })

  expect valves_under(town, output, "Ready to shut again:") == expected
  expect output.contains("Ready to shut again") == not expected.is_empty()

  // No pipe that normally has water loses it, with the unsettled valves all open or all shut.
  for is_open in [true, false] {
    open = town.valves_where((end, it) => if it.position == :unknown or listed.has(end) {
      is_open
    } else {
      it.position == :open
    })

    before = town.wet_places((end, _) => open.has(end))
    after = town.wet_places((end, _) => open.has(end) and not expected.has(end))
    expect town.pipes_where(n => normal[n] and before[n] and not after[n]) == []
  }
}
