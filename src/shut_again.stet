// Decides which open boundary valves can be shut again without leaving anyone dry.
import ./waterworks { Waterworks }

// `waiting` has the valves on all of the jobs' shutoff lists, and `reserved` those that are out of
// position for an active job.
pub fn ready_valves(works: Waterworks, waiting: [Size], reserved: Set<Size>) -> List<Size> {
  require waiting.all(link => link < works.valves.size)

  links = works.network.links
  boundaries = works.links_where(at => works.is_boundary(at))
  is_safe = works.network.fed(works.passes(:surely, waiting + boundaries))
  has_water_normally =
    works.network.fed(List.filled_by(links.size, at => not works.is_boundary(at)))
  at_risk =
    links.map(link => link.pipe).filter(pipe => has_water_normally[pipe] and not is_safe[pipe])
  leads_to_risk =
    works.network.flood(works.network.avoiding(works.passes(:possibly, []), is_safe), at_risk)

  boundaries.filter(at => {
    works.is_reliably(at, :open)
      and not reserved.has(at)
      and not leads_to_risk[links[at].pipe]
      and not leads_to_risk[links[at].junction]
  })
}
