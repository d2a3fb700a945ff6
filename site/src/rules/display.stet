// Decides what the easel shows. While a case is open, that's only what the eye sees and what's been
// paid for. The views put these answers into words and pictures.
import ./evidence
import ./grid { Field, Spot }
import ./motif { Motif }
import ./painting { Layer, Painting }
import ./probe { Tool }
import ./study { Study }

// The last three are for a closed case. `:archive` shows how she looked after so many repaintings.
pub type Mode = look | use(Tool) | preview | result | archive(age: Size) | layers

// `:retouching` is a patch that the player can't put a name to.
pub type Sight = original | retouching | patch(Motif)

// What the line under the easel says of a spot. The patches under the needle go from the oldest.
pub type Reading = on_top(Sight) | under_needle(List<Motif>) | infrared(Sight) | density(Int)

// A scan can only be read where it's been paid for.
pub fn reading(painting: Painting, study: Study, mode: Mode, spot: Spot) -> Reading? {
  claim match result {
    some(:on_top(sight)) => mode == :look and is_true_of(sight, painting.surface(spot), study)
    some(:under_needle(motifs)) => mode == :use(:pinprick)
      and motifs == study.order.filter(motif => covers(painting, motif, spot))
    some(:infrared(sight)) => mode == :use(:infrared)
      and is_scanned(study, :infrared, spot)
      and is_true_of(sight, painting.infrared(spot), study)
    some(:density(sum)) =>
      mode == :use(:xray) and is_scanned(study, :xray, spot) and sum == painting.density(spot)
    none => match mode {
      :look | :use(:pinprick) => false
      :use(tool) => not is_scanned(study, tool, spot)
      else => true
    }
  }

  match mode {
    :look => :on_top(sight_of(painting, painting.surface(spot), spot, study.order))
    :use(:pinprick) =>
      :under_needle(evidence.traced_at(painting, spot, study.order).map(layer => layer.motif))
    :use(:infrared) if plates_of(study, :infrared).any(plate => plate.has(spot)) =>
      :infrared(sight_of(painting, painting.infrared(spot), spot, study.order))
    :use(:xray) if plates_of(study, :xray).any(plate => plate.has(spot)) =>
      :density(painting.density(spot))
    else => none
  }
}

fn sight_of(painting: Painting, seen: Layer?, spot: Spot, order: [Motif]) -> Sight {
  if seen is none { return :original }
  :patch(evidence.recognized(painting, seen, spot, order) else return :retouching)
}

fn plates_of(study: Study, tool: Tool) -> List<Field> {
  study.probes.filter(probe => probe.tool == tool).map(probe => probe.plate())
}

spec fn is_scanned(study: Study, tool: Tool, spot: Spot) -> Bool {
  any probe in study.probes { probe.tool == tool and probe.plate().has(spot) }
}

spec fn covers(painting: Painting, motif: Motif, spot: Spot) -> Bool {
  painting.stack(spot).any(layer => layer.motif == motif)
}

spec fn is_true_of(sight: Sight, seen: Layer?, study: Study) -> Bool {
  match sight {
    :original => seen is none
    :retouching => seen is not none
    :patch(motif) => seen?.motif == motif and study.order.has(motif)
  }
}

// The line reads the same for two paintings that differ in anything that the player hasn't seen,
// such as the patches' true order, or the ones that haven't been traced.
pub proof fn reading_gives_nothing_away(
  one: Painting,
  other: Painting,
  study: Study,
  mode: Mode,
  spot: Spot,
) {
  require every motif in study.order {
    covers(one, motif, spot) == covers(other, motif, spot)
      and one.patch(motif).figure[spot] == other.patch(motif).figure[spot]
  }

  require look_alike(one.surface(spot), other.surface(spot), study)
  require if is_scanned(study, :infrared, spot) {
    look_alike(one.infrared(spot), other.infrared(spot), study)
  }

  require if is_scanned(study, :xray, spot) { one.density(spot) == other.density(spot) }
  claim reading(one, study, mode, spot) == reading(other, study, mode, spot)

  filter_same(study.order, motif => covers(one, motif, spot), motif => covers(other, motif, spot))
}

// Any patch that hasn't been traced is like any other.
spec fn look_alike(one: Layer?, other: Layer?, study: Study) -> Bool {
  (one is none) == (other is none)
    and every motif in study.order { (one?.motif == motif) == (other?.motif == motif) }
}

// `going` is `progress` of the way off, from 0 to 1.
pub data Cleaning { gone: List<Motif>, going: Motif, progress: F64 }

pub type Picture =
  | daylight(removed: List<Motif>)
  | cleaning(Cleaning)
  | xray(plates: List<Field>)
  | infrared(plates: List<Field>)
  | tracings(List<Motif>)
  | layers

// What goes on the canvas. `history` is the patches' true order.
pub fn picture(study: Study, mode: Mode, history: [Motif], cleaning: Cleaning?) -> Picture {
  claim study.is_committed or match result {
    :daylight(removed) => removed.is_empty()
    :xray(plates) => are_the_paid_plates(plates, study, :xray)
    :infrared(plates) => are_the_paid_plates(plates, study, :infrared)
    :tracings(motifs) => motifs == study.order.filter(motif => not study.marked.has(motif))
    :cleaning(_) | :layers => false
  }

  claim (result is :xray(_)) == (mode == :use(:xray))
  claim (result is :infrared(_)) == (mode == :use(:infrared))
  claim (result is :tracings(_)) == (mode == :preview)
  claim if study.is_committed and mode == :result and cleaning is none {
    result is :daylight(removed) and removed == study.marked
  }

  match mode {
    :use(:xray) => :xray(plates_of(study, :xray))
    :use(:infrared) => :infrared(plates_of(study, :infrared))
    :preview => :tracings(study.order.filter(motif => not study.marked.has(motif)))
    :result if study.is_committed and cleaning is some(now) => :cleaning(now)
    :archive(age) if study.is_committed => :daylight(history[age..])
    :layers if study.is_committed => :layers
    else => :daylight(study.removed())
  }
}

spec fn are_the_paid_plates(plates: [Field], study: Study, tool: Tool) -> Bool {
  every spot: Spot {
    plates.any(plate => plate.has(spot)) == is_scanned(study, tool, spot)
  }
}

// The needle is aimed by the outlines of the traced patches. They're in a fixed order, so that how
// they cross says nothing about age.
pub fn outlined(study: Study, mode: Mode) -> List<Motif> {
  claim every motif in Motif.all {
    result.has(motif) == (mode == :use(:pinprick) and study.order.has(motif))
  }

  claim result == Motif.all.filter(motif => result.has(motif))

  Motif.all.filter(motif => mode == :use(:pinprick) and study.order.has(motif))
}

// The patch to light up. A card that goes from under the pointer never hears it leave.
pub fn lit(study: Study, pointed_at: Motif?) -> Motif? {
  claim if result is some(motif) { pointed_at == motif and study.order.has(motif) }
  claim if pointed_at is some(motif) and study.order.has(motif) {
    (result is none) == study.is_committed
  }

  motif = try pointed_at
  if not study.is_committed and study.order.has(motif) { motif } else { none }
}
