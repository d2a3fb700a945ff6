// What the easel shows of a doubt that's been chosen. It goes by the outlines and the pigments of
// the listed patches, and by the doubts, all of which the player already has.
import ./doubt { Doubt }
import ./grid { Mask, Spot, spot_count }
import ./motif { Motif }
import ./ordering { overlap }
import ./painting { Painting, Patch }
import ./pigment { Pigment }

// A twin overlaps one of the pair and has its pigment, so a sample could mix the two up.
pub type Role = first | second | twin_of_first | twin_of_second

pub data Outline { motif: Motif, role: Role }

// What lies at each shaded spot. A sample through two patches of one pigment can't say which band
// is which, so they're told apart by a go-between: a patch of another pigment that's in doubt with
// one of them. `:just_one` is for when there's none.
pub type Shading = both | one_and_go_between | just_one

pub data Guide { outlines: List<Outline>, shade: Mask, shading: Shading }

pub fn of(painting: Painting, listed: [Motif], doubts: [Doubt], doubt: Doubt) -> Guide {
  spec one = painting.patch(doubt.first)
  spec other = painting.patch(doubt.second)
  claim (result.shading == :both) == (one.layer.pigment != other.layer.pigment)
  claim (result.shading == :one_and_go_between)
    == (one.layer.pigment == other.layer.pigment
      and any spot: Spot { has_one_and_go_between(painting, doubts, doubt, spot) })
  claim every spot: Spot {
    result.shade[spot] == match result.shading {
      :both => one.area[spot] and other.area[spot]
      :one_and_go_between => has_one_and_go_between(painting, doubts, doubt, spot)
      :just_one => one.area[spot] != other.area[spot]
    }
  }

  claim every motif in Motif.all {
    result.outlines.any(line => line.motif == motif) == is_outlined(painting, listed, doubt, motif)
  }

  (first, second) = (painting.patch(doubt.first), painting.patch(doubt.second))
  outlines = outlines_for(painting, listed, doubt)
  if first.layer.pigment != second.layer.pigment {
    both: Mask = List.filled_by(spot_count, spot => first.area[spot] and second.area[spot])
    return Guide { outlines, shade: both, shading: :both }
  }

  of_first = go_betweens(painting, doubts, doubt.first, first.layer.pigment)
  of_second = go_betweens(painting, doubts, doubt.second, second.layer.pigment)
  just_one: Mask = List.filled_by(spot_count, spot => first.area[spot] != second.area[spot])
  telling: Mask = List.filled_by(spot_count, spot => {
    just_one[spot] and if first.area[spot] { of_first[spot] } else { of_second[spot] }
  })

  prove every spot: Spot {
    telling[spot] == has_one_and_go_between(painting, doubts, doubt, spot)
  }

  if telling.has(true) {
    return Guide { outlines, shade: telling, shading: :one_and_go_between }
  }

  Guide { outlines, shade: just_one, shading: :just_one }
}

// Where any of this patch's go-betweens lie.
fn go_betweens(painting: Painting, doubts: [Doubt], motif: Motif, pigment: Pigment) -> Mask {
  claim every spot: Spot {
    result[spot] == has_go_between(painting, doubts, motif, pigment, spot)
  }

  in_doubt = Motif.all.filter(third => doubts.any(doubt => doubt.is_between(motif, third)))
  thirds = in_doubt.map(third => copy painting.patch(third))
  List.filled_by(
    spot_count,
    spot => thirds.any(third => third.layer.pigment != pigment and third.area[spot]),
  )
}

pub spec fn has_go_between(
  painting: Painting,
  doubts: [Doubt],
  motif: Motif,
  pigment: Pigment,
  spot: Spot,
) -> Bool {
  any third in Motif.all {
    (doubts.has(Doubt { first: motif, second: third })
        or doubts.has(Doubt { first: third, second: motif }))
      and painting.patch(third).layer.pigment != pigment
      and painting.patch(third).area[spot]
  }
}

pub spec fn has_one_and_go_between(
  painting: Painting,
  doubts: [Doubt],
  pair: Doubt,
  spot: Spot,
) -> Bool {
  (one, other) = (painting.patch(pair.first), painting.patch(pair.second))
  match (one.area[spot], other.area[spot]) {
    (true, false) => has_go_between(painting, doubts, pair.first, one.layer.pigment, spot)
    (false, true) => has_go_between(painting, doubts, pair.second, other.layer.pigment, spot)
    else => false
  }
}

fn outlines_for(painting: Painting, listed: [Motif], doubt: Doubt) -> List<Outline> {
  claim every motif in Motif.all {
    result.any(line => line.motif == motif) == is_outlined(painting, listed, doubt, motif)
  }

  (first, second) = (painting.patch(doubt.first), painting.patch(doubt.second))
  var outlines: List<Outline> = [
    Outline { motif: doubt.first, role: :first },
    Outline { motif: doubt.second, role: :second },
  ]
  for motif in Motif.all {
    if not listed.has(motif) or motif == doubt.first or motif == doubt.second { continue }
    if are_twins(painting.patch(motif), first) {
      outlines.push(Outline { motif, role: :twin_of_first })
    } else if are_twins(painting.patch(motif), second) {
      outlines.push(Outline { motif, role: :twin_of_second })
    }
  }

  outlines
}

spec fn is_outlined(painting: Painting, listed: [Motif], doubt: Doubt, motif: Motif) -> Bool {
  (one, other) = (painting.patch(doubt.first), painting.patch(doubt.second))
  motif == doubt.first
    or motif == doubt.second
    or (listed.has(motif)
      and (are_twins(painting.patch(motif), one) or are_twins(painting.patch(motif), other)))
}

fn are_twins(one: Patch, other: Patch) -> Bool {
  claim result
    == (one.layer.pigment == other.layer.pigment
      and any spot: Spot { one.area[spot] and other.area[spot] })

  one.layer.pigment == other.layer.pigment and overlap(one, other)
}
