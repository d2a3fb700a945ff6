// What the easel shows of a doubt that's been chosen. It goes by the outlines and the pigments of
// the listed patches, which the player already has.
import ./doubt { Doubt }
import ./grid { Mask, Spot, spot_count }
import ./motif { Motif }
import ./ordering { overlap }
import ./painting { Painting, Patch }

// A twin overlaps one of the pair and has its pigment, so a sample could mix the two up.
pub type Role = first | second | twin_of_first | twin_of_second

pub data Outline { motif: Motif, role: Role }

// What lies at each shaded spot. A sample through two patches of one pigment can't say which band
// is which, so they're told apart by a go-between: a patch of another pigment that's in doubt with
// one of them. `:just_one` is for when there's none.
pub type Shading = both | one_and_go_between | just_one

pub data Guide { outlines: List<Outline>, shade: Mask, shading: Shading }

pub fn of(painting: Painting, listed: [Motif], doubts: [Doubt], doubt: Doubt) -> Guide {
  spec one = painting.patch(doubt.first)
  spec other = painting.patch(doubt.second)
  claim (result.shading == :both) == (one.layer.pigment != other.layer.pigment)
  claim (result.shading == :one_and_go_between)
    == (one.layer.pigment == other.layer.pigment
      and any spot: Spot { has_one_and_go_between(painting, doubts, doubt, spot) })
  claim every spot: Spot {
    result.shade[spot] == match result.shading {
      :both => one.area[spot] and other.area[spot]
      :one_and_go_between => has_one_and_go_between(painting, doubts, doubt, spot)
      :just_one => one.area[spot] != other.area[spot]
    }
  }

  claim every motif in Motif.all {
    result.outlines.any(line => line.motif == motif)
      == (motif == doubt.first
        or motif == doubt.second
        or (listed.has(motif)
          and (are_twins(painting.patch(motif), one) or are_twins(painting.patch(motif), other))))
  }

  (first, second) = (painting.patch(doubt.first), painting.patch(doubt.second))
  var outlines: List<Outline> = [
    Outline { motif: doubt.first, role: :first },
    Outline { motif: doubt.second, role: :second },
  ]
  for motif in Motif.all {
    if not listed.has(motif) or motif == doubt.first or motif == doubt.second { continue }
    if are_twins(painting.patch(motif), first) {
      outlines.push(Outline { motif, role: :twin_of_first })
    } else if are_twins(painting.patch(motif), second) {
      outlines.push(Outline { motif, role: :twin_of_second })
    }
  }

  // A sample through two patches of one pigment can't say which band is which.
  shares_pigment = first.layer.pigment == second.layer.pigment
  shade: Mask = List.filled_by(spot_count, spot => {
    if shares_pigment {
      first.area[spot] != second.area[spot]
    } else {
      first.area[spot] and second.area[spot]
    }
  })

  Guide { outlines, shade, shading: if shares_pigment { :one_and_go_between } else { :both } }
}

spec fn has_one_and_go_between(painting: Painting, doubts: [Doubt], pair: Doubt, spot: Spot) -> Bool {
  has_first = painting.patch(pair.first).area[spot]
  alone = if has_first { pair.first } else { pair.second }
  has_first != painting.patch(pair.second).area[spot] and any third in Motif.all {
    (doubts.has(Doubt { first: alone, second: third }) or doubts.has(Doubt { first: third, second: alone }))
      and painting.patch(third).area[spot]
      and painting.patch(third).layer.pigment != painting.patch(alone).layer.pigment
  }
}

fn are_twins(one: Patch, other: Patch) -> Bool {
  claim result
    == (one.layer.pigment == other.layer.pigment
      and any spot: Spot { one.area[spot] and other.area[spot] })

  one.layer.pigment == other.layer.pigment and overlap(one, other)
}
