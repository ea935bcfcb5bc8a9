// Checks a printed back-feed against the model's town, which works out its own the slow way.
import ./output { lines_under, locate, street_lines, titled, valves_under }
import ./town { Position, Town }

// Checks what `--back-feed` printed for an active job, and its exit code, against README.md.
pub fn check_back_feed(town: Town, name: Str, output: Str, exit_code: Int) {
  job = town.active_jobs.keys().first_where(n => "J{n}" == name) else panic("{name} isn't active")
  pipe = job % 8
  place = if town.pipes[pipe].street is some(street) { " in {street.name}" } else { "" }
  heading = "Back-feed for {name} on P{pipe}{place}:"
  if not town.can_isolate(pipe) {
    expect output == "{heading} CAN'T BE ISOLATED\n" and exit_code == 1
    return
  }

  shutoffs = Map.of(town.active_jobs.keys(), n => (n, town.shutoff(n % 8)))
  cut_off = town.cut_off(pipe, shutoffs[job], [:open, :unknown])
  opened = town.valves_to_open(job, cut_off, shutoffs)
  supplied = town.supplied(pipe, cut_off, opened)
  in_doubt = town.cut_off(pipe, shutoffs[job], [:open])
    .filter(n => not cut_off.has(n) and town.supplied(pipe, [n], opened).is_empty())

  var changed = copy town
  for end in opened { changed.valves[end].position = :open }
  shut = changed.shutoff(pipe)
  area = changed.area_around(pipe, shut)
  kept =
    changed.valves_where((end, valve) => valve.position == :shut and town.sides_in(end, area) == 1)

  town.check_losses_are_listed(output)
  expect exit_code == 0
  expect output
    == "{heading}\n"
      + titled("First shut", shut.map(end => locate(town, end)))
      + titled("Keep shut", kept.map(end => locate(town, end)))
      + titled(
        "Then open",
        opened.map(
          end => "{locate(town, end)}{if town.valves[end].is_boundary { " (normally shut)" } else { "" }}"
        ),
      )
      + titled("Supplied", street_lines(town, supplied))
      + titled("Still cut off", street_lines(town, cut_off.filter(n => not supplied.has(n))))
      + if in_doubt.is_empty() { "" } else { titled(doubt_title, street_lines(town, in_doubt)) }
  town.check_back_feed_is_harmless(
    pipe,
    shut,
    opened,
    supplied,
    shutoffs.values().flat_map(it => it),
  )
}

const doubt_title = "May be cut off, if an unconfirmed valve is shut"

// Follows the back-feed as it's printed. No street's pipe goes dry without being named, with the
// unconfirmed valves all open, all shut, or all shut but one.
fn Town.check_losses_are_listed(self, output: Str) {
  shut = valves_under(self, output, "  First shut:")
  opened = valves_under(self, output.replace(" (normally shut)", ""), "  Then open:")
  unknown = @valves_where((_, it) => it.position == :unknown)
  for passing in [unknown, List<Int>()] + unknown.map(end => List.filled(1, end)) {
    var lines = lines_under(output, "  Still cut off:")
    if passing != unknown { lines += lines_under(output, "  {doubt_title}:") }
    named = lines.join(", ") + ","
    open = passing + @valves_where((_, it) => it.position == :open)
    before = @wet_places((end, _) => open.has(end))
    after = @wet_places((end, _) => opened.has(end) or (open.has(end) and not shut.has(end)))
    expect @streets_where(n => before[n] and not after[n] and not named.contains(" P{n},"))
      .is_empty()
  }
}

// Tries the other jobs' shutoffs and the doubtful valves all shut, all open, and all shut but one.
fn Town.check_back_feed_is_harmless(
  self,
  pipe: Int,
  shut: [Int],
  opened: [Int],
  supplied: [Int],
  listed: [Int],
) {
  unsettled =
    @valves_where((end, it) => (listed.has(end) and not shut.has(end)) or not it.is_trusted())
  settled = @valves_where(
    (end, it) => it.position == :open and not unsettled.has(end) and not shut.has(end)
  )
  stuck_open = @valves_where((_, it) => it.is_stuck and it.position == :open)
  for passing in [List<Int>(), unsettled] + unsettled.map(end => List.filled(1, end)) {
    before = @wet_places((end, _) => settled.has(end) or passing.has(end))
    after = @wet_places((end, _) => settled.has(end) or passing.has(end) or opened.has(end))
    expect not after[pipe] and @active_jobs.all(job => before[job % 8] or not after[job % 8])
  }

  least = @wet_places((end, _) => settled.has(end) or stuck_open.has(end) or opened.has(end))
  expect supplied.all(n => least[n])
}

// The reliable valves that touch the least area that any shutoff of this pipe could leave dry.
fn Town.nearest(self, pipe: Int) -> List<Int> {
  zone = @area_around(pipe, @valves.keys())
  @valves_where((end, valve) => valve.is_trusted() and @sides_in(end, zone) > 0)
}

// The nearest open valves that the pipe couldn't do without. It's empty if they wouldn't do.
fn Town.shutoff(self, pipe: Int) -> List<Int> {
  open = @nearest(pipe).filter(end => @valves[end].position == :open)
  if @may_be_wet(pipe, open, []) { return [] }
  open.filter(end => @may_be_wet(pipe, open.filter(other => other != end), []))
}

// `paths` has the positions in which a valve counts as a path to a source.
fn Town.cut_off(self, pipe: Int, shut: [Int], paths: [Position]) -> List<Int> {
  wet = @wet_places((end, valve) => paths.has(valve.position) and not shut.has(end))
  reached = @spread([pipe], end => {
    is_border = @valves.get(end) is some(valve)
      and valve.is_boundary
      and valve.position == :shut
      and valve.is_trusted()
    @sides_in(end, wet) == 0 and not is_border
  })

  @pipes_where(n => @pipes[n].street is not none and not wet[n] and reached[n])
}

fn Town.supplied(self, pipe: Int, cut_off: [Int], opened: [Int]) -> List<Int> {
  nearest = @nearest(pipe)
  wet = @wet_places((end, it) => opened.has(end) or (it.position == :open and not nearest.has(end)))
  cut_off.filter(n => wet[n])
}

fn Town.valves_to_open(self, job: Int, cut_off: [Int], shutoffs: Map<Int, List<Int>>) -> List<Int> {
  pipe = job % 8
  allowed = @valves_where((end, valve) => {
    valve.is_trusted()
      and valve.position == :shut
      and not valve.reasons_if_normally_open.any(it => it.job is some(n) and @active_jobs.has(n))
      and @jobs_touched(end, valve, shutoffs).all(other => other == job)
      and not @nearest(pipe).has(end)
  })

  most = @supplied(pipe, cut_off, allowed)
  var opened = copy allowed
  for spare in allowed.sorted_by(end => (@valves[end].is_boundary, "V{end}")).reversed() {
    rest = opened.filter(end => end != spare)
    if @supplied(pipe, cut_off, rest) == most { opened = rest }
  }

  opened
}
