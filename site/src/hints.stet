// Motifs that have been started and could still be finished. These guide the eye, and never score.
import ./fabric { Fabric }
import ./motifs { Motif, Part, all_motifs }
import ./sweater { Sweater }

pub fn progress(motif: Motif, fabric: Fabric) -> Int {
  motif.parts.count(part => part.is_knitted(fabric))
}

fn darns_needed(motif: Motif, fabric: Fabric) -> Int {
  motif.parts.count(part => fabric.at(part.spot) == :dropped(part.stitch))
}

// Whether each of the motif's stitches is there, or could be knitted or darned.
pub fn is_possible(motif: Motif, fabric: Fabric) -> Bool {
  motif.parts.all(part => {
    part.is_knitted(fabric)
      or fabric.at(part.spot) == :open
      or fabric.darnable(part.spot) == part.stitch
  })
}

fn can_finish(sweater: Sweater, motif: Motif) -> Bool {
  is_possible(motif, sweater.fabric) and motif.is_apart_from(sweater.motifs)
}

pub fn started(sweater: Sweater) -> List<Motif> {
  all_motifs.filter(motif => {
    motif.parts.any(part => sweater.fabric.at(part.spot) != :open) and can_finish(sweater, motif)
  })
}

// The motif that these new stitches would bring nearest to being finished.
pub fn best_use(sweater: Sweater, parts: [Part]) -> Motif? {
  first = try parts.first()
  uses = all_motifs.filter(motif => motif.parts.has(first) and can_finish(sweater, motif))

  // A tie goes to the earliest, as it does when the motif is scored.
  copy uses.min_by(motif => -progress(motif, sweater.fabric))
}

// Started motifs that can all be finished together, preferring those that are furthest along,
// and then those that need the fewest darns.
fn plans(sweater: Sweater) -> List<Motif> {
  fabric = sweater.fabric
  ranked = started(sweater).sorted_by(each => (-progress(each, fabric), darns_needed(each, fabric)))
  var kept = List<Motif>()
  for motif in ranked {
    if not kept.any(other => motif.overlaps(other)) { kept.push(motif) }
  }

  kept
}

// For each open loop, the stitch that a motif is waiting for there, or else a plain one.
pub fn wanted(sweater: Sweater) -> List<Part> {
  needs = plans(sweater).flat_map(motif => motif.parts)
  sweater.fabric.open_loops()
    .map(spot => needs.first_where(part => part.spot == spot) else Part { spot, stitch: :plain })
}
