// All that the player's evidence says about the order of their list, and the search for an order
// that fits it. The search never sees the painting, so it can't give anything away.
import ./evidence { among, fits, traced_at }
import ./motif { Motif }
import ./ordering { Pair }
import ./painting { Layer, Painting }
import ./pigment { Pigment }
import ./probe { Probe }
import ./viewing { by_eye }

// A sample's pigments from the bottom up, and the listed patches that were under the needle.
pub data Core { bands: List<Pigment>, layers: List<Layer> }

// Patches are kept in the order of `Motif.all`, which says nothing about their ages.
pub data Clues { motifs: List<Motif>, seen: List<Pair>, cores: List<Core> }

// A closed study may list patches that the painting doesn't have, and those are left out.
pub fn of(painting: Painting, probes: [Probe], listed: [Motif]) -> Clues {
  motifs = Motif.all.filter(motif => listed.has(motif) and painting.motifs().has(motif))
  views = [by_eye] + probes.filter_map(viewing.of)
  Clues {
    motifs,
    seen: among(views.flat_map(view => view.pairs(painting)), motifs),
    cores: probes.filter(probe => probe.tool == :pinprick).map(prick => Core {
      bands: painting.core(prick.spot),
      layers: traced_at(painting, prick.spot, motifs),
    }),
  }
}

// Whether some order that fits all the clues has this pair this way round.
pub fn Clues.allow(self, pair: Pair) -> Bool {
  supposed = Clues { ..self, seen: @seen + [pair] }
  var dead_ends = Set<Progress>()
  supposed.can_finish(Progress { left: @motifs, used: @cores.map(_ => 0) }, edit dead_ends)
}

// An order is built from the oldest. All that matters of the part that's done is which patches are
// left, and how many bands of each sample it has used up.
data Progress { left: List<Motif>, used: List<Size> }

// Eleven patches have 40 million orders, but those go through few different stages.
fn Clues.can_finish(self, progress: Progress, edit dead_ends: Set<Progress>) -> Bool {
  if progress.left.is_empty() { return true }
  if dead_ends.has(progress) { return false }
  for next in progress.left {
    if @after(progress, next) is some(further) and @can_finish(further, edit dead_ends) {
      return true
    }
  }

  dead_ends.add(progress)
  false
}

// This is none if the patch can't come next.
fn Clues.after(self, progress: Progress, next: Motif) -> Progress? {
  left = progress.left.filter(motif => motif != next)
  if @seen.any(pair => pair.newer == next and left.has(pair.older)) { return none }
  var used = List<Size>()
  for at, core in @cores { used.push(try core.used_after(progress.used[at], next)) }
  Progress { left, used }
}

// A patch under the needle takes the lowest band of its pigment that's left.
fn Core.used_after(self, used: Size, next: Motif) -> Size? {
  layer = @layers.first_where(layer => layer.motif == next) else return used
  used + (try @bands[used..].find(layer.pigment)) + 1
}
