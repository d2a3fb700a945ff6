// Which scans a sample suggests for a band that hasn't been traced.
import ./grid { Spot }
import ./painting { Painting }
import ./pigment { Pigment }
import ./viewing { Light }

pub type Advice = either_scan | xray | infrared | no_scan

// This is given only the sample's pigments, from the bottom up, so it can't give anything away.
pub fn for_band(core: [Pigment], depth: Size) -> Advice {
  require depth < core.size

  pigment = core[depth]
  is_shaded = core[depth + 1..].any(above => above.blocks_infrared)
  match (pigment.density > 0, pigment.blocks_infrared) {
    (true, true) if not is_shaded => :either_scan
    (true, _) => :xray
    (false, true) => :infrared
    (false, false) => :no_scan
  }
}

// Where the X-ray shows a layer, infrared is offered as well exactly if that shows it too.
// Otherwise infrared is the only hope for a layer that blocks it, since part of that may lie clear
// elsewhere.
pub proof fn advice_follows_what_scans_show(painting: Painting, spot: Spot, depth: Size) {
  spec stack = painting.stack(spot)

  require depth < stack.size
  require every other, layer in stack { other == depth or layer != stack[depth] }

  spec advice = for_band(painting.core(spot), depth)
  spec is_in_xray = Light.xray.shown(painting, spot).has(stack[depth])
  spec is_in_infrared = Light.infrared.shown(painting, spot).has(stack[depth])
  claim (advice is :either_scan | :xray) == is_in_xray
  claim (advice == :either_scan) == (is_in_xray and is_in_infrared)
  claim (advice == :no_scan)
    == every scan in [Light.xray, :infrared] { not scan.picks_up(stack[depth]) }
}
