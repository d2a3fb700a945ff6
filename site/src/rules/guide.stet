// What the easel shows of a doubt that's been chosen. It goes by the outlines and the pigments of
// the listed patches, which the player already has.
import ./doubt { Doubt }
import ./grid { Mask, Spot, spot_count }
import ./motif { Motif }
import ./ordering { overlap }
import ./painting { Painting, Patch }

// A twin overlaps one of the pair and has its pigment, so a sample could mix the two up.
pub type Role = first | second | twin_of_first | twin_of_second

pub data Outline { motif: Motif, role: Role }

pub data Guide { outlines: List<Outline>, shade: Mask, shares_pigment: Bool }

pub fn of(painting: Painting, listed: [Motif], doubt: Doubt) -> Guide {
  spec one = painting.patch(doubt.first)
  spec other = painting.patch(doubt.second)
  claim result.shares_pigment == (one.layer.pigment == other.layer.pigment)
  claim every spot: Spot {
    result.shade[spot]
      == (Int(one.area[spot]) + Int(other.area[spot]) == if result.shares_pigment { 1 } else { 2 })
  }

  claim every motif in Motif.all {
    result.outlines.any(line => line.motif == motif)
      == (motif == doubt.first
        or motif == doubt.second
        or (listed.has(motif)
          and (are_twins(painting.patch(motif), one) or are_twins(painting.patch(motif), other))))
  }

  (first, second) = (painting.patch(doubt.first), painting.patch(doubt.second))
  var outlines: List<Outline> = [
    Outline { motif: doubt.first, role: :first },
    Outline { motif: doubt.second, role: :second },
  ]
  for motif in Motif.all {
    if not listed.has(motif) or motif == doubt.first or motif == doubt.second { continue }
    if are_twins(painting.patch(motif), first) {
      outlines.push(Outline { motif, role: :twin_of_first })
    } else if are_twins(painting.patch(motif), second) {
      outlines.push(Outline { motif, role: :twin_of_second })
    }
  }

  // A sample through two patches of one pigment can't say which band is which.
  shares_pigment = first.layer.pigment == second.layer.pigment
  shade: Mask = List.filled_by(spot_count, spot => {
    if shares_pigment {
      first.area[spot] != second.area[spot]
    } else {
      first.area[spot] and second.area[spot]
    }
  })

  Guide { outlines, shade, shares_pigment }
}

fn are_twins(one: Patch, other: Patch) -> Bool {
  claim result
    == (one.layer.pigment == other.layer.pigment
      and any spot: Spot { one.area[spot] and other.area[spot] })

  one.layer.pigment == other.layer.pigment and overlap(one, other)
}
