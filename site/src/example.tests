// README.md's example, "Case 1, played to five seals". The tests take what to click from its words,
// and where that is from the portrait's marks.
import test_tabs { BrowserTab, css, open_tab, role }
import ./art/hats
import ./art/mark { picture_width }
import ./art/smiles
import ./cases/case
import ./cases/outline { Point, Polygon, flatten, spot_size }
import ./helpers { cards, doubts, finish, purse, shift_card, standings, summary, use }
import ./rules/evidence
import ./rules/grid { Field, Spot, spot_at }
import ./rules/motif { Motif }
import ./rules/probe { Tool, aimed }
import ./rules/study { Study }
import ./rules/verdict { Seal, judge }

const readme: Str = embed "../../README.md"

fn step(number: Int) -> Str {
  example = readme.cut_text("### Case 1, played to five seals").1 else panic("there's no example")
  example.lines().first_where(line => line.starts_with("{number}. "))
    else panic("the example has no such step")
}

// The words between a step's "click" and the next stop or comma.
fn place_in(number: Int) -> Str {
  rest = step(number).cut_text("click ").1 else panic("the step has nothing to click")
  rest.cut('.').0.cut(',').0
}

// The outline of what a newcomer would take those words for.
fn thing_in(number: Int) -> List<Point> {
  match place_in(number) {
    "the highest green jewel on her crown" | "the highest green jewel again"
      | "the highest green jewel once more" => highest_green_jewel()
    "her mouth" =>
      smiles.tongue().filter(mark => mark.touch == :solid).flat_map(mark => points_of(mark.path))
    else => panic("look at the portrait, and add what these words would be taken for")
  }
}

fn points_of(path: Str) -> List<Point> { flatten(path).flat_map(polygon => polygon) }

fn highest_green_jewel() -> Polygon {
  green = 0x1d6b52
  jewels = hats.crown().filter(mark => mark.color == green).flat_map(mark => flatten(mark.path))
  jewels.min_by(jewel => cell_of(jewel[0].y)) else panic("the crown has no green jewel")
}

// The top left and bottom right of the box around a thing.
fn corners(thing: [Point]) -> (Point, Point) {
  var low = thing[0], high = thing[0]
  for point in thing {
    low = Point { x: min(low.x, point.x), y: min(low.y, point.y) }
    high = Point { x: max(high.x, point.x), y: max(high.y, point.y) }
  }

  (low, high)
}

// A step that names no tool keeps the last one.
fn tool_in(number: Int) -> Tool {
  Tool.all.first_where(tool => step(number).contains("**{tool.label}**")) else tool_in(number - 1)
}

// Does a step's examination at the very middle of the thing that it names.
fn follow(tab: BrowserTab, number: Int) {
  (tool, (low, high)) = (tool_in(number), corners(thing_in(number)))
  tab.click(role(:tab, "{tool.label} {tool.cost}"))
  scale = tab.bounding_box(css(".stage")).width / picture_width
  tab.point_at(css(".stage"), (low.x + high.x) / 2.0 * scale, (low.y + high.y) / 2.0 * scale)
  tab.pointer_down()
  tab.pointer_up()
}

test "README.md's example goes as it says, and earns five seals" with test_tabs {
  set_time_limit(120s)
  tab = open_tab("/")
  expect purse(tab) == "15 florins left" and cards(tab) == ["Rude tongue", "Crown", "Volcano"]
  for (number, found) in [(1, "Frigate"), (2, "Smirk"), (3, "Straw hat")] {
    follow(tab, number)
    expect cards(tab).last() == found and step(number).contains(found)
  }

  follow(tab, 4)
  expect tab.texts(css(".sample li"))
    == ["Madder ?", "Naples yellow ?", "Bone black ?", "Vermilion ?", "The original"]
  expect purse(tab) == "6 florins left" and summary(tab) == "This order goes against Pinprick 4."
  expect step(4).contains(summary(tab))
  tab.drag("Move Volcano", css(".original"))
  expect cards(tab).last() == "Volcano" and summary(tab) == "This order fits the evidence so far."
  expect step(5).contains(summary(tab))
  for name in ["Rude tongue", "Crown", "Frigate"] { tab.click("Remove {name}") }
  tab.type("How many times was she repainted?", "6")
  tab.click("Remove 3 patches for good")
  tab.click("Apply the solvent")
  tab.click("Skip to the end")
  expect tab.is_visible("There she is, exactly.")
  tab.click("Casebook")
  expect standings(tab)[0] == "5 of 5 seals"
}

// Every spot that the box around a thing touches, and one more each way for a click that just
// misses.
fn spots_around(thing: [Point]) -> List<Spot> {
  (low, high) = corners(thing)
  (left, top) = (cell_of(low.x) - 1, cell_of(low.y) - 1)
  Field { left, top, right: cell_of(high.x) + 2, bottom: cell_of(high.y) + 2 }.spots()
}

fn cell_of(distance: F64) -> Int {
  (distance / spot_size).floor().to_int() else panic("a mark's points are finite")
}

// Each step goes round its own spots, until the largest thing has had all of its tried.
test "README.md's example goes as it says wherever on each thing you click" {
  set_time_limit(120s)
  first = case.numbered(1)
  clicks = [1, 2, 3, 4].map(number => (tool_in(number), spots_around(thing_in(number))))
  for turn in 0..(clicks.map(click => click.1.size).max() else panic("there are four")) {
    probes = clicks.map(((tool, spots)) => aimed(tool, spots[turn % spots.size]))
    var study = Study(first.painting, first.budget)
    for at, found in [Motif.frigate, :smirk, :straw_hat] {
      study.examine(first.painting, probes[at])
      expect study.order.size == 4 + at and study.order[0] == found
    }

    study.examine(first.painting, probes[3])
    sample = evidence.sample_at(first.painting, probes[3].spot, study.order)
    expect sample.bands.reversed().map(band => band.pigment.label)
      == ["Madder", "Naples yellow", "Bone black", "Vermilion"]
    expect study.funds() == 6 and not sample.fits
    study.move(:volcano, none)
    for motif in [Motif.tongue, :crown, :frigate] { study.mark(motif, true) }
    study.set_count(6)
    study.commit()
    expect judge(first.painting, first.letter_age, study).seals() == Seal.all
  }
}

fn examine_at(tab: BrowserTab, jewel: Spot) {
  use(tab, "X-ray 3", jewel)
  use(tab, "X-ray 3", spot_at(40, 57))
  use(tab, "Infrared 2", jewel)
  use(tab, "Pinprick 1", jewel)
}

fn finish_for_seals(tab: BrowserTab) -> Text {
  finish(tab, ["Rude tongue", "Crown", "Frigate"], 6)
  tab.click("Casebook")
  standings(tab)[0]
}

test "the red jewel on the crown's band misses the volcano, and earns four seals" with test_tabs {
  set_time_limit(120s)
  tab = open_tab("/")
  examine_at(tab, spot_at(40, 28))
  expect purse(tab) == "6 florins left"
  expect tab.texts(css(".sample li"))
    == ["Madder Crown", "Naples yellow Frigate", "Bone black Straw hat", "The original"]
  expect doubts(tab) == ["Frigate and Volcano", "Straw hat and Volcano"]
  shift_card(tab, "Volcano", 3)
  expect summary(tab) == "This order fits, but 2 pairs are in doubt."
  expect finish_for_seals(tab) == "4 of 5 seals"
}

test "each spot of the green jewel above it earns five" with test_tabs {
  set_time_limit(120s)
  tab = open_tab("/")
  examine_at(tab, spot_at(each(39, 40), each(20, 21, 22)))
  expect purse(tab) == "6 florins left" and summary(tab) == "This order goes against Pinprick 4."
  shift_card(tab, "Volcano", 3)
  expect summary(tab) == "This order fits the evidence so far."
  expect finish_for_seals(tab) == "5 of 5 seals"
}
