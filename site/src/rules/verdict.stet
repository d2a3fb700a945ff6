// Compares a committed study with the portrait's true history.
import ./doubt { Doubt }
import ./grid { Spot, spot_count }
import ./motif { Motif }
import ./ordering { Pair }
import ./painting { Painting }
import ./study { Study }

// A study can earn each of these.
pub table Seal | label: Str {
  face         | "The face"
  care         | "The care"
  order        | "The order"
  count        | "The count"
  proof        | "The proof"
}

// These are for the restoration itself, however it was arrived at.
pub const plain_seals: List<Seal> = [:face, :care, :order, :count]

pub data Verdict {
  // Patches that came after the letter, and are still on the portrait.
  left_on: List<Motif>,
  // Patches that were there at the time of the letter, and are now gone.
  lost: List<Motif>,
  mixups: List<Pair>,
  doubts: List<Doubt>,
  // Patches that a scan could have traced, and none did.
  untraced: List<Motif>,
  // Buried madder, which no scan sees, that was in no sample.
  unsampled: List<Motif>,
  is_face_uncovered: Bool,
  is_count_right: Bool,
}

// The letter describes the portrait as it was after its first `letter_age` repaintings.
pub fn judge(painting: Painting, letter_age: Size, study: Study) -> Verdict {
  require letter_age <= painting.patches.size
  spec is_flawless = result.earns(:face) and result.earns(:care)
  spec was_removed = painting.motifs().map(motif => study.removed().has(motif))
  claim is_flawless == every at in 0..was_removed.size { was_removed[at] == (at >= letter_age) }
  claim if is_flawless {
    painting.without(study.removed()).patches == painting.patches[..letter_age]
  }

  claim if result.earns(:face) {
    every at in letter_age..was_removed.size { was_removed[at] }
  }

  // Whatever was lost, an uncovered face has all of the letter's smile and hat, and no part of any
  // other.
  claim if result.earns(:face) {
    every spot: Spot {
      worn_at(painting.without(study.removed()), spot) == worn_at(painting.at_age(letter_age), spot)
    }
  }

  claim result.earns(:count) == (study.count is some(count) and count == painting.patches.size)
  claim result.earns(:order) == ordering.mixups(painting, study.order).is_empty()

  // What was removed has no part in the proof.
  claim result.earns(:proof)
    == (result.earns(:order)
      and result.earns(:count)
      and doubt.doubts(painting, study.probes, study.order).is_empty()
      and is_all_found(painting, study))

  removed = study.removed()
  motifs = painting.motifs()
  left_on = motifs[letter_age..].filter(motif => not removed.has(motif))
  lost = motifs[..letter_age].filter(motif => removed.has(motif))
  (untraced, unsampled) = overlooked(painting, study)

  // Losing a patch that was already buried is careless, but needn't change the face.
  looks_right = lost.is_empty() or looks_the_same(painting.at_age(letter_age), removed)

  Verdict {
    is_face_uncovered: left_on.is_empty() and looks_right,
    is_count_right: study.count is some(count) and count == painting.patches.size,
    mixups: ordering.mixups(painting, study.order),
    doubts: doubt.doubts(painting, study.probes, study.order),
    untraced,
    unsampled,
    left_on,
    lost,
  }
}

// The patches that should have been traced, and those that should have been in a sample.
fn overlooked(painting: Painting, study: Study) -> (List<Motif>, List<Motif>) {
  claim (result.0.is_empty() and result.1.is_empty()) == is_all_found(painting, study)

  var untraced = List<Motif>(), unsampled = List<Motif>()
  for patch in painting.patches {
    if study.order.has(patch.layer.motif) { continue }
    if patch.layer.pigment != :madder {
      untraced.push(patch.layer.motif)
    } else if not study.probes.any(probe => probe.tool == :pinprick and patch.area[probe.spot]) {
      unsampled.push(patch.layer.motif)
    }
  }

  (untraced, unsampled)
}

spec fn is_all_found(painting: Painting, study: Study) -> Bool {
  opaque

  every patch in painting.patches {
    study.order.has(patch.layer.motif)
      or (patch.layer.pigment == :madder
        and any probe in study.probes { probe.tool == :pinprick and patch.area[probe.spot] })
  }
}

fn looks_the_same(painting: Painting, removed: [Motif]) -> Bool {
  claim result == every spot: Spot {
    depicted(painting, removed, spot) == depicted(painting, [], spot)
  }

  for spot in 0..spot_count {
    if depicted(painting, removed, spot) != depicted(painting, [], spot) { return false }
  }

  true
}

// What a spot is a picture of after a removal, which is none for the sitter and her plain wall.
// Paint that only matches its surroundings shows the background of its day, even one that's gone.
fn depicted(painting: Painting, removed: [Motif], spot: Spot) -> Motif? {
  claim worn_at(painting.without(removed), spot)
    == if result?.part is some(:smile | :hat) { result } else { none }

  patches = painting.patches
  top = try patches.find_last_where(
    patch => patch.area[spot] and not removed.has(patch.layer.motif)
  )
  if patches[top].figure[spot] { return patches[top].layer.motif }
  matched = try patches[..top].find_last_where(
    patch => patch.layer.motif.part is :scene | :prop and patch.design[spot]
  )
  patches[matched].layer.motif
}

// The smile or hat that shows at a spot.
spec fn worn_at(painting: Painting, spot: Spot) -> Motif? {
  top = try painting.patches.last_where(patch => patch.area[spot])
  if top.figure[spot] and top.layer.motif.part is :smile | :hat { top.layer.motif } else { none }
}

pub fn Verdict.earns(self, seal: Seal) -> Bool {
  match seal {
    :face => @is_face_uncovered
    :care => @lost.is_empty()
    :order => @mixups.is_empty()
    :count => @is_count_right
    :proof => @is_proved()
  }
}

fn Verdict.is_proved(self) -> Bool {
  @mixups.is_empty()
    and @is_count_right
    and @doubts.is_empty()
    and @untraced.is_empty()
    and @unsampled.is_empty()
}

pub fn Verdict.seals(self) -> List<Seal> { Seal.all.filter(seal => @earns(seal)) }
