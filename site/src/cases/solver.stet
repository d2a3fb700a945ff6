// Finds a cheap set of probes that would solve a painting, which shows that it's fair to set.
import ../rules/grid { Spot, spot_at, spot_count }
import ../rules/motif { Motif }
import ../rules/ordering { Pair, overlap }
import ../rules/painting { Painting }
import ../rules/probe { Probe, Tool, aimed, cost_of }
import ../rules/viewing { by_eye, is_traced }
import ./deduction { Knowledge, SampledPatch }

// After `probes`, the order of every two `traced` patches that overlap is in `knowledge`.
pub data Solution { probes: List<Probe>, traced: List<Motif>, knowledge: Knowledge }

data Scan { probe: Probe, traced: List<Motif> }

// A place to prick, and the patches there.
data Site { spot: Spot, patches: List<Size> }

// A player couldn't be expected to find and hit a place with fewer spots than this.
const smallest_site = 10

// The obvious places for a scan are the hat, the mouth and each side of the hat.
const scan_spots = [spot_at(40, 22), spot_at(40, 57), spot_at(0, 22), spot_at(79, 22)]

pub fn solve(painting: Painting) -> Solution? {
  claim if result is some(found) {
    every motif in found.traced { is_traced(painting, found.probes, motif) }
  }

  on_surface = by_eye.finding(painting).traced
  scans = cheapest_scans(painting, on_surface)
  traced = painting.motifs().filter(motif => {
    on_surface.has(motif) or scans.any(scan => scan.traced.has(motif))
  })

  var solution = Solution {
    probes: scans.map(scan => scan.probe),
    traced,
    knowledge: Knowledge(painting.patches.size),
  }

  prove every motif in solution.traced { is_traced(painting, solution.probes, motif) }
  for view in [by_eye] + solution.probes.filter_map(viewing.of) {
    for pair in view.pairs(painting) { solution.learn(painting, pair) }
  }

  if solution.add_pinpricks(painting) { solution } else { none }
}

// The cheapest choice of scans that traces as much as all of them would.
fn cheapest_scans(painting: Painting, on_surface: [Motif]) -> List<Scan> {
  claim every scan in result { scan.is_true_of(painting) }

  var scans = List<Scan>()
  for spot in scan_spots {
    invariant every scan in scans { scan.is_true_of(painting) }

    for tool in [Tool.infrared, :xray] {
      probe = aimed(tool, spot)
      found = (viewing.of(probe) else continue).finding(painting).traced
      scans.push(Scan { probe, traced: found.filter(motif => not on_surface.has(motif)) })
    }
  }

  wanted = scans.flat_map(scan => scan.traced)
  subsets(scans)
      .filter(chosen => wanted.all(motif => chosen.any(scan => scan.traced.has(motif))))
      .min_by(chosen => cost_of(chosen.map(scan => scan.probe)))
    else panic("taking every scan traces all that's wanted")
}

spec fn Scan.is_true_of(self, painting: Painting) -> Bool {
  viewing.of(@probe) is some(view)
    and every motif in @traced { view.finding(painting).traced.has(motif) }
}

fn subsets(scans: [Scan]) -> List<List<Scan>> {
  claim every chosen in result {
    every scan in chosen { scans.has(scan) }
  }

  var all: List<List<Scan>> = [[]]
  for scan in scans { all.append(all.map(chosen => chosen + [scan])) }
  all
}

fn Solution.learn(edit self, painting: Painting, pair: Pair) {
  if not @traced.has(pair.older) or not @traced.has(pair.newer) { return }
  motifs = painting.motifs()
  @knowledge.learn(motifs.find(pair.older) else return, motifs.find(pair.newer) else return)
}

// Keeps pricking where there's most to learn. Returns false if that leaves the order in doubt.
fn Solution.add_pinpricks(edit self, painting: Painting) -> Bool {
  claim @traced == old @traced and every probe in old @probes { @probes.has(probe) }

  sites = sites_of(painting)
  wanted = @overlapping(painting)
  var samples = List<List<SampledPatch>>()

  // A patch that no scan can trace still has to be counted, so some sample has to go through it.
  for at, motif in painting.motifs() {
    if @traced.has(motif) { continue }
    site =
      sites.filter(site => site.patches.has(at)).max_by(site => site.patches.size) else return false
    @prick(painting, site, edit samples)
  }

  while not wanted.all(((older, newer)) => @knowledge.knows(older, newer)) {
    best = sites.max_by(site => @gain(samples, @sample_at(painting, site))) else return false
    if @gain(samples, @sample_at(painting, best)) == 0 { return false }
    @prick(painting, best, edit samples)
  }

  true
}

fn Solution.prick(
  edit self,
  painting: Painting,
  site: Site,
  edit samples: List<List<SampledPatch>>,
) {
  @probes.push(aimed(:pinprick, site.spot))
  samples.push(@sample_at(painting, site))
  @knowledge.learn_from(samples)
}

// How many more facts about the order one more sample would give.
fn Solution.gain(self, samples: [List<SampledPatch>], take next: List<SampledPatch>) -> Int {
  var after = copy @knowledge
  after.learn_from(samples + [next])
  after.size() - @knowledge.size()
}

fn Solution.sample_at(self, painting: Painting, site: Site) -> List<SampledPatch> {
  var sample = List<SampledPatch>()
  for depth, patch in site.patches {
    layer = painting.patches[patch].layer
    if @traced.has(layer.motif) {
      sample.push(SampledPatch { patch, pigment: layer.pigment, depth })
    }
  }

  sample
}

fn Solution.overlapping(self, painting: Painting) -> List<(Size, Size)> {
  var pairs = List<(Size, Size)>()
  for newer, above in painting.patches {
    for older, below in painting.patches[..newer] {
      are_traced = @traced.has(above.layer.motif) and @traced.has(below.layer.motif)
      if are_traced and overlap(below, above) { pairs.push((older, newer)) }
    }
  }

  pairs
}

// One site for each different stack that covers enough spots.
fn sites_of(painting: Painting) -> List<Site> {
  var spots_by_stack = Map<List<Size>, List<Spot>>()
  for spot in 0..spot_count {
    var stack = List<Size>()
    for at, patch in painting.patches {
      if patch.area[spot] { stack.push(at) }
    }

    spots_by_stack.get_or_insert(stack, []).push(spot)
  }

  spots_by_stack
    .filter((_, spots) => spots.size >= smallest_site)
    .map((patches, spots) => Site { spot: spots[spots.size / 2], patches })
}
