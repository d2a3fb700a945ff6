// The scans' pictures are drawn from outlines, and are held here to the rules at every spot.
import test_tabs { BrowserTab, TestColor, role }
import ../cases/case
import ../cases/fixtures { examined, mouth }
import ../helpers { open_study }
import ../rules/grid { Spot, spot_at }
import ../rules/painting { Painting, Patch }
import ../rules/probe { Tool, aimed }
import ../rules/viewing { Light }
import ./pixels {
  away_from_sitter, clear_spots, colors, distance, every_spot, is_clear_of, is_plain, rgb,
}

with test_tabs

// These cases have the same sitter, so their pictures can differ only by their patches.
const lookalikes = [6, 426, 846, 1266]

// No case's own budget pays for plates of the whole portrait.
const ample_budget = 99

fn take_up(tab: BrowserTab, tool: Tool) { tab.click(role(:tab, "{tool.label} {tool.cost}")) }

// The film at these spots, once plates have been bought for the whole portrait.
fn film(number: case.CaseNumber, tool: Tool, spots: [Spot]) -> List<TestColor> {
  plates =
    [0, 79].flat_map(column => [14, 42, 70, 86].map(row => aimed(tool, spot_at(column, row))))
  tab = open_study(number, examined(number, plates, budget: ample_budget))
  take_up(tab, tool)
  colors(tab, spots)
}

// What the rules say that a scan is made of at a spot, with nothing about order.
fn makeup(painting: Painting, light: Light, spot: Spot) -> Text {
  layers = light.shown(painting, spot).map(layer => {
    "{layer.motif.name} {if light == :xray { layer.pigment.density } else { 0 }}"
  })

  "{spot}: {layers.sorted().join(", ")}"
}

test "a scan looks the same wherever the rules say the same, whatever else is there" {
  set_time_limit(4m)
  (tool, light) = each((Tool.xray, Light.xray), (Tool.infrared, Light.infrared))
  var known = Map<Text, TestColor>(), bare = 0, painted = 0
  for number in lookalikes {
    painting = case.numbered(number).painting
    spots = clear_spots(painting)
    for at, color in film(number, tool, spots) {
      key = makeup(painting, light, spots[at])
      if known.get(key) is some(before) {
        expect distance(color, before) <= 2
        if light.shown(painting, spots[at]).is_empty() { bare += 1 } else { painted += 1 }
      }

      known[key] = color
    }
  }

  expect bare > 1000 and painted > 100
}

// The blue of an X-ray, if each patch here has the tone that `tone_of` gives it. Each unit of
// density lets through 72% of the rays.
fn exposure(painting: Painting, spot: Spot, ground: F64, tone_of: fn(Patch) -> F64) -> F64 {
  var darkness = 255.0 - ground
  for patch in painting.patches {
    if not patch.area[spot] { continue }
    stopped = 1.0 - 0.72.pow(F64(patch.layer.pigment.density))
    darkness *= 1.0 - stopped * tone_of(patch) / 255.0
  }

  255.0 - darkness
}

// Plain paint has one tone, so there the answer is exact. A motif has a range of paler ones. In
// the last three cases no scene is dense, which leaves the plain parts of the hats by themselves.
test "an X-ray is as pale at each spot as the densities there make it" {
  set_time_limit(4m)
  is_blank = away_from_sitter()
  var exact = 0
  for number in [6, 11, 39, 46] {
    painting = case.numbered(number).painting
    spots = clear_spots(painting)
    for at, color in film(number, :xray, spots) {
      spot = spots[at]
      darkest = exposure(painting, spot, 13, patch => {
        if patch.figure[spot] and is_clear_of(patch.figure, spot) { 116 } else { 67 }
      })

      palest = exposure(painting, spot, if is_blank[spot] { 13 } else { 60 }, patch => {
        if is_plain(patch, spot) { 67 } else { 255 }
      })

      expect darkest - 2.0 <= F64(color.b) <= palest + 2.0
      if darkest == palest and painting.density(spot) > 0 { exact += 1 }
    }
  }

  expect exact > 100
}

test "infrared shows the patch that stops it at each spot, or else the bare ground" {
  set_time_limit(4m)
  is_blank = away_from_sitter()
  var bare = 0, plain = 0, figured = 0
  for number in [1, 4, 6, 8] {
    painting = case.numbered(number).painting
    spots = clear_spots(painting)
    for at, color in film(number, :infrared, spots) {
      spot = spots[at]
      match painting.infrared(spot) {
        none => if is_blank[spot] {
          expect color == rgb(0xd9d2c8)
          bare += 1
        }
        some(layer) if is_plain(painting.patch(layer.motif), spot) => {
          expect color == rgb(0x8b837c)
          plain += 1
        }
        some(layer) => {
          expect color.r <= 0xa3
          figure = painting.patch(layer.motif).figure
          if figure[spot] and is_clear_of(figure, spot) {
            expect color != rgb(0x8b837c)
            figured += 1
          }
        }
      }
    }
  }

  expect bare > 1000 and plain > 500 and figured > 5000
}

test "a scan shows inside its own plate, and elsewhere there's only the portrait, dimmed" {
  set_time_limit(4m)
  (tool, other) = each((Tool.xray, Tool.infrared), (Tool.infrared, Tool.xray))
  probe = aimed(tool, spot_at(45, 20))
  tab = open_study(6, examined(6, [probe, aimed(other, spot_at(30, 60)), aimed(:pinprick, mouth)]))
  (inside, outside) =
    (probe.plate().spots(), every_spot().filter(spot => not probe.plate().has(spot)))
  daylight = colors(tab, outside)
  take_up(tab, tool)
  for at, color in colors(tab, outside) {
    TestColor { r, g, b, a } = daylight[at]
    dimmed = TestColor {
      r: (45 * r + 660) / 100,
      g: (45 * g + 550) / 100,
      b: (45 * b + 550) / 100,
      a,
    }

    expect distance(color, dimmed) <= 2
  }

  expect colors(tab, inside) == film(6, tool, inside)
}
