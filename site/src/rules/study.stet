// All that a player has done to one portrait. Only this file can change a Study, and once it's
// committed nothing here does.
import json { Json }
import ./evidence
import ./motif { Motif }
import ./painting { Painting }
import ./probe { Probe, cost_of }
import ./viewing { by_eye, is_traced }

pub const highest_count = 15

pub type Count = Int where 1 <= it <= highest_count

pub type Refusal = committed | too_costly | repeated

pub type Study {
  pub readonly budget: u8,
  pub readonly probes: List<Probe> = [],
  // The patches that have been traced, from what the player takes to be the oldest.
  pub readonly order: List<Motif> = [],
  pub readonly marked: List<Motif> = [],
  // How many times the player thinks that the portrait was repainted.
  pub readonly count: Count? = none,
  pub readonly is_committed: Bool = false,
}
  claim cost_of(@probes) <= @budget
  claim every motif in Motif.all { @order.count(listed => listed == motif) <= 1 }
  // allow(slow-guard): the claim above leaves `order` no longer than the list of motifs.
  claim every motif in @marked { @order.has(motif) }

pub Study is Json

pub fn Study.new(painting: Painting, budget: u8) -> Study {
  claim result.budget == budget and result.probes.is_empty() and result.removed().is_empty()
  claim not result.is_committed and result.lists_what_was_paid_for(painting)
  claim result.order == with_finds(
    [],
    evidence.newest_first(by_eye.finding(painting).traced, by_eye.pairs(painting)),
  )

  on_surface = evidence.newest_first(by_eye.finding(painting).traced, by_eye.pairs(painting))
  Study { budget, order: with_finds([], on_surface) }
}

// The list has just the patches that the eye or a scan that was paid for has traced.
spec fn Study.lists_what_was_paid_for(self, painting: Painting) -> Bool {
  every motif in Motif.all { @order.has(motif) == is_traced(painting, @probes, motif) }
}

pub fn Study.funds(self) -> Int {
  claim result >= 0

  @budget - cost_of(@probes)
}

// Marking a patch does nothing to the portrait until the study is committed.
pub fn Study.removed(self) -> List<Motif> {
  if @is_committed { @marked } else { [] }
}

pub fn Study.examine(edit self, painting: Painting, probe: Probe) {
  claim succeeds
    == (not old @is_committed and not (old @probes).has(probe) and probe.tool.cost <= old @funds())
  claim if fails { identical(self, old self) }
  claim if succeeds { @funds() == old @funds() - probe.tool.cost }
  claim identical(self, Study { ..old self, probes: @probes, order: @order })
  claim (old @order).size <= @order.size and @order[@order.size - (old @order).size..] == old @order
  claim if succeeds { @probes == old @probes + [probe] }
  claim if (old self).lists_what_was_paid_for(painting) { @lists_what_was_paid_for(painting) }

  // Where the finds go depends on which they are, and not on how they lie.
  claim if succeeds {
    match viewing.of(probe) {
      some(scan) => @order == with_finds(
        old @order,
        Motif.all.filter(motif => scan.finding(painting).traced.has(motif)),
      )
      none => @order == old @order
    }
  }

  if @is_committed { fail Refusal.committed }
  if @probes.has(probe) { fail Refusal.repeated }
  if probe.tool.cost > @funds() { fail Refusal.too_costly }
  if viewing.of(probe) is some(scan) { @order = with_finds(@order, scan.finding(painting).traced) }
  @probes.push(probe)
  prove every motif in Motif.all {
    is_traced(painting, @probes, motif)
      == (is_traced(painting, old @probes, motif) or viewing.probe_traces(painting, probe, motif))
  }
}

// New finds go in as the oldest, since they were buried.
fn with_finds(order: [Motif], traced: [Motif]) -> List<Motif> {
  proved require every motif in Motif.all { order.count(listed => listed == motif) <= 1 }
  claim every motif in Motif.all { result.count(listed => listed == motif) <= 1 }
  claim every motif in Motif.all { result.has(motif) == (order.has(motif) or traced.has(motif)) }
  claim order.size <= result.size and result[result.size - order.size..] == order

  var all: List<Motif> = order
  for motif in traced {
    if not all.has(motif) { all.insert(0, motif) }
  }

  all
}

// Moves a patch so that it's listed just after `older`, or first if that's none.
pub fn Study.move(edit self, motif: Motif, older: Motif?) {
  claim if old @is_committed { identical(self, old self) }
  claim identical(self, Study { ..old self, order: @order })
  claim is_permutation(@order, old @order)

  if @is_committed or older == motif { return }
  from = @order.find(motif) else return
  to = if older is some(neighbor) { (@order.find(neighbor) else return) + 1 } else { 0 }
  _ = @order.remove(from)
  @order.insert(if to > from { to - 1 } else { to }, motif)
}

pub fn Study.mark(edit self, motif: Motif, is_marked: Bool) {
  claim if old @is_committed { identical(self, old self) }
  claim identical(self, Study { ..old self, marked: @marked })
  claim if not @is_committed and @order.has(motif) { @marked.has(motif) == is_marked }
  claim every other in Motif.all {
    other == motif or @marked.has(other) == (old @marked).has(other)
  }

  if @is_committed or not @order.has(motif) { return }
  @marked.retain(other => other != motif)
  if is_marked { @marked.push(motif) }
}

pub fn Study.set_count(edit self, count: Count?) {
  claim if old @is_committed { identical(self, old self) }
  claim identical(self, Study { ..old self, count: @count })

  if not @is_committed { @count = count }
}

pub fn Study.commit(edit self) {
  claim identical(self, Study { ..old self, is_committed: true })
  claim @removed() == old @marked

  @is_committed = true
}
