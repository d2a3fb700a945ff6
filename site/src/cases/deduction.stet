// What a careful player could know about the order of the patches. Here a patch goes by its place
// in the painting's list, but nothing is concluded from that alone.
import ../rules/pigment { Pigment }

// A patch that's been traced, and the place of its band in a pinprick's sample.
pub data SampledPatch { patch: Size, pigment: Pigment, depth: Int }

// `is_older[a][b]` says that patch a is known to be older than patch b.
pub type Knowledge { is_older: List<List<Bool>> }

pub fn Knowledge.new(patches: Size) -> Knowledge {
  Knowledge { is_older: List.filled(patches, List.filled(patches, false)) }
}

pub fn Knowledge.knows(self, older: Size, newer: Size) -> Bool { @is_older[older][newer] }

pub fn Knowledge.size(self) -> Int { @is_older.sum(row => row.count(is_known => is_known)) }

// Learns this, and all that follows from it.
pub fn Knowledge.learn(edit self, older: Size, newer: Size) {
  if @knows(older, newer) { return }
  for a in 0..@is_older.size {
    if a != older and not @knows(a, older) { continue }
    for b in 0..@is_older.size {
      if b == newer or @knows(newer, b) { @is_older[a][b] = true }
    }
  }
}

// Goes over the samples until they yield no more, since one may explain another.
pub fn Knowledge.learn_from(edit self, samples: [List<SampledPatch>]) {
  loop {
    before = @size()
    for sample in samples { @read(sample) }
    if @size() == before { return }
  }
}

fn Knowledge.read(edit self, sample: [SampledPatch]) {
  depths = sample.map(sampled => @depths_of(sampled, sample))
  for a, lower in sample {
    for b, upper in sample {
      if depths[a].1 < depths[b].0 { @learn(lower.patch, upper.patch) }
    }
  }
}

// Patches of one pigment look alike in a sample. So this gives the lowest and the highest of that
// pigment's bands that could belong to this patch.
fn Knowledge.depths_of(self, sampled: SampledPatch, sample: [SampledPatch]) -> (Int, Int) {
  twins = sample.filter(other => other.pigment == sampled.pigment)
  below = twins.count(twin => @knows(twin.patch, sampled.patch))
  above = twins.count(twin => @knows(sampled.patch, twin.patch))
  (twins[below].depth, twins[twins.size - 1 - above].depth)
}

fn sample_of(patches: [Size]) -> List<SampledPatch> {
  pigments = [Pigment.lead_white, :azurite, :lead_white]
  List.filled_by(patches.size, depth => SampledPatch {
    patch: patches[depth],
    pigment: pigments[patches[depth]],
    depth,
  })
}

test "a sample through two patches of one pigment doesn't say which is which" {
  var knowledge = Knowledge(3)
  knowledge.learn_from([sample_of([0, 1, 2])])
  expect knowledge.size() == 0
}

test "two samples that each miss a twin settle the order" {
  var knowledge = Knowledge(3)
  knowledge.learn_from([sample_of([0, 1]), sample_of([1, 2])])
  expect knowledge.knows(0, 2) and knowledge.size() == 3
}

test "once the twins are told apart, the sample places what's between them" {
  var knowledge = Knowledge(3)
  knowledge.learn(0, 2)
  knowledge.learn_from([sample_of([0, 1, 2])])
  expect knowledge.knows(0, 1) and knowledge.knows(1, 2)
}
