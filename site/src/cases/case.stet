// Makes up a case from its number. Histories are drawn at random until the solver finds one fair.
import random { Rng }
import ../rules/motif { Motif, Part }
import ../rules/ordering { overlap }
import ../rules/painting { Layer, Painting }
import ../rules/pigment { Pigment }
import ../rules/probe { Probe, Tool, cost_of }
import ../rules/study { highest_count }
import ../rules/viewing { by_eye, is_traced }
import ./grade { Grade }
import ./region { Region, patch_of, region_of }
import ./solver { Solution }

pub const last_number = 9999

pub type CaseNumber = Int where 1 <= it <= last_number

pub data Case {
  number: CaseNumber,
  grade: Grade,
  painting: Painting,
  // There's one for each patch.
  regions: List<Region>,
  // The letter was written after this many repaintings.
  letter_age: Size,
  solution: List<Probe>,
  budget: u8,
}

// The solver knows where to look, and a player needs something to look around with.
const smallest_budget = 12

// This keeps the budget small.
const dearest_solution = 13

// Shapes are slower to work out than pigments, so each history gets several tries.
const colorings_to_try = 6

// No number needs more than 25.
const histories_to_try = 100

pub fn numbered(number: CaseNumber) -> Case {
  claim result.number == number and is_within_reach(result)

  search(number, histories_to_try) else panic("every number has a case")
}

// The solver's probes are within a small budget, and they trace all that has to be removed.
spec fn is_within_reach(case: Case) -> Bool {
  motifs = case.painting.motifs()
  cost_of(case.solution) <= case.budget <= 19
    and 0 < case.letter_age < motifs.size <= highest_count
    and every motif in motifs[case.letter_age..] { is_traced(case.painting, case.solution, motif) }
}

fn search(number: CaseNumber, histories: Size) -> Case? {
  claim if result is some(found) { found.number == number and is_within_reach(found) }

  var rng = random.new(number)
  grade = grade.of(number)
  for _ in 0..histories {
    motifs = choose_motifs(grade, edit rng)
    regions = List.filled_by(motifs.size, at => region_of(motifs[at], motifs[..at]))
    var painting = Painting {
      patches: List.filled_by(
        motifs.size,
        at => patch_of(Layer { motif: motifs[at], pigment: :madder }, regions[at]),
      ),
    }

    for _ in 0..colorings_to_try {
      choose_pigments(edit painting, grade, edit rng)
      if has_twins(painting) != grade.has_twins { continue }
      solution = solver.solve(painting) else continue
      if not is_worth_playing(painting, grade, solution) { continue }
      letter_age = rng.choice(letter_ages(painting, grade, solution)) else continue
      budget = u8(max(cost_of(solution.probes) + grade.slack, smallest_budget))
      return Case {
        number,
        grade,
        painting,
        regions,
        letter_age,
        solution: solution.probes,
        budget,
      }
    }
  }

  none
}

fn choose_motifs(grade: Grade, edit rng: Rng) -> List<Motif> {
  claim result.size <= highest_count

  var motifs = List<Motif>()
  extras = rng.sample([Part.smile, :hat, :prop], rng.between(0, grade.extras))
  wanted = [
    (Part.smile, grade.smiles),
    (Part.hat, grade.hats),
    (Part.scene, grade.scenes),
    (Part.prop, grade.props),
  ]
  for (part, count) in wanted {
    choices = Motif.all.filter(motif => motif.part == part)
    motifs.append(rng.sample(choices, count + extras.count(extra => extra == part)))
  }

  rng.shuffle(edit motifs)
  motifs
}

// Pigments are dealt from a shuffled pack, one pack for the smiles and one for the rest.
fn choose_pigments(edit painting: Painting, grade: Grade, edit rng: Rng) {
  claim painting.patches.size == (old painting).patches.size

  twins = if grade.has_twins {
    rng.sample([Pigment.lead_white, :vermilion, :naples_yellow], 2)
  } else {
    []
  }

  var for_smiles: List<Pigment> = Pigment.all, for_others = Pigment.all + twins
  rng.shuffle(edit for_smiles)
  rng.shuffle(edit for_others)
  for edit patch in painting.patches {
    edit pack = if patch.layer.motif.part == :smile { for_smiles } else { for_others }
    patch.layer.pigment = pack.pop() else panic("a pack has a pigment for each patch")
  }
}

fn has_twins(painting: Painting) -> Bool {
  painting.patches.any(a => painting.patches.any(b => {
    a.layer.motif != b.layer.motif and a.layer.pigment == b.layer.pigment and overlap(a, b)
  }))
}

// Every tool should be needed. A patch that can't be traced has to be the only one of madder, so
// that the player knows not to scan for it, and can tell its band from any other.
fn is_worth_playing(painting: Painting, grade: Grade, solution: Solution) -> Bool {
  layers = painting.patches.map(patch => patch.layer)
  untraceable = layers.filter(layer => not solution.traced.has(layer.motif))
  cost_of(solution.probes) <= dearest_solution
    and Tool.all.all(tool => solution.probes.any(probe => probe.tool == tool))
    and untraceable.size <= (if grade.may_bury_madder { 1 } else { 0 })
    and untraceable.all(buried => layers.filter(layer => layer.pigment == :madder) == [buried])
}

// The moments in the portrait's history at which a letter could have been written.
fn letter_ages(painting: Painting, grade: Grade, solution: Solution) -> List<Size> {
  claim every age in result {
    0 < age < painting.patches.size
      and every motif in painting.motifs()[age..] { solution.traced.has(motif) }
  }

  ages = List.filled_by(painting.patches.size, age => Size(age))
  ages.filter(
    age => age > 0
      and is_datable(painting, age, solution)
      and is_worth_uncovering(painting, age, grade, solution)
  )
}

// A letter names the smile, and the hat or background that had just been painted. That's enough
// only if every other hat and background can be placed before or after that one.
fn is_datable(painting: Painting, age: Size, solution: Solution) -> Bool {
  motifs = painting.motifs()
  newest = age - 1
  if motifs[newest].part == :smile { return false }
  for at, motif in motifs {
    if at == newest or motif.part == :smile or not solution.traced.has(motif) { continue }
    if not (solution.knowledge.knows(at, newest) or solution.knowledge.knows(newest, at)) {
      return false
    }
  }

  true
}

// The version has a hat, a scene and a smile that's since been hidden, and it's made of patches
// that can be traced. After the first case, it also hides an older one that must be left alone.
fn is_worth_uncovering(painting: Painting, age: Size, grade: Grade, solution: Solution) -> Bool {
  (earlier, later) = (painting.motifs()[..age], painting.motifs()[age..])
  if later.size < 3 or not later.any(motif => motif.part == :smile) { return false }
  if not [Part.smile, :hat, :scene].all(part => earlier.any(motif => motif.part == part)) {
    return false
  }

  look = by_eye.finding(painting.at_age(age))
  (later + look.traced + look.glimpsed).all(motif => solution.traced.has(motif))
    and (grade == :apprentice or look.traced.size < age)
}

pub fn Case.region(self, motif: Motif) -> read Region {
  @regions[@painting.motifs().find(motif) else panic("the case has no such patch")]
}
