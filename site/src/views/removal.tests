// The portrait by daylight is drawn from outlines, and is held here to the rules, spot by spot.
import test_tabs { BrowserTab, TestColor, css, role, wait }
import ../cases/case { Case }
import ../helpers { open_study }
import ../rules/grid { Spot, column_of, row_of }
import ../rules/motif { Motif }
import ../rules/study { Study }
import ./pixels { clear_spots, colors, distance, every_spot }

with test_tabs

// There are many pictures to read, so this takes every other spot, as on a chessboard.
fn spots_of(case: Case) -> List<Spot> {
  clear_spots(case.painting).filter(spot => (column_of(spot) + row_of(spot)) % 2 == 0)
}

fn marking(case: Case, motifs: [Motif]) -> Study {
  var study = Study(case.painting, case.budget)
  for probe in case.solution { study.examine(case.painting, probe) }
  for motif in motifs { study.mark(motif, true) }
  expect study.marked == motifs
  study
}

fn open_closed(case: Case, removed: [Motif]) -> BrowserTab {
  var study = marking(case, removed)
  study.commit()
  open_study(case.number, study)
}

// The archive's picture after each number of repaintings. The history lists them from the newest.
fn versions(case: Case, spots: [Spot]) -> List<List<TestColor>> {
  tab = open_closed(case, [])
  oldest = case.painting.patches.size + 1
  List.filled_by(oldest, age => {
    tab.click(css(".history li:nth-child({oldest - age}) button"))
    colors(tab, spots)
  })
}

test "each repainting changes the picture where its motif is, and nowhere outside its patch" {
  set_time_limit(8m)
  eighth = case.numbered(8)
  spots = spots_of(eighth)
  pictures = versions(eighth, spots)
  for age, patch in eighth.painting.patches {
    var in_figure = 0, changed = 0
    for at, spot in spots {
      (before, after) = (pictures[age][at], pictures[age + 1][at])
      if not patch.area[spot] { expect after == before }
      if not patch.figure[spot] { continue }
      in_figure += 1
      if distance(before, after) > 8 { changed += 1 }
    }

    // One smile's lips lie much where the last one's did.
    expect changed > (if patch.layer.motif.part == :smile { 0 } else { in_figure * 9 / 10 })
  }
}

test "after a removal, each spot looks as it did when the patch that's left on top was new" {
  set_time_limit(4m)
  sixth = case.numbered(6)
  (motifs, spots) = (sixth.painting.motifs(), spots_of(sixth))
  pictures = versions(sixth, spots)
  removals: List<List<Motif>> = [
    motifs[sixth.letter_age..],
    motifs,
    [:library, :quiet_smile],
    [:sea, :top_hat, :grin],
    [:window, :fools_cap, :library, :straw_hat, :sea, :grin, :quiet_smile],
  ]
  for removed in removals {
    cleaned = sixth.painting.without(removed)
    for at, color in colors(open_closed(sixth, removed), spots) {
      age = match cleaned.surface(spots[at]) {
        some(top) => (motifs.find(top.motif) else panic("it's one of the patches")) + 1
        none => 0
      }

      expect color == pictures[age][at]
    }
  }
}

test "until the commit, she looks as she was last painted, whatever has been traced and marked" {
  set_time_limit(4m)
  sixth = case.numbered(6)
  spots = spots_of(sixth)
  untouched = colors(open_closed(sixth, []), spots)
  tab = open_study(6, marking(sixth, sixth.painting.motifs()))
  expect colors(tab, spots) == untouched
  tab.click(role(:tab, "Pinprick 1"))
  expect colors(tab, spots) == untouched
}

// A coat's pigment tints what was painted to match by up to 9 in 255, which is no change to the
// picture.
fn look_alike(one: BrowserTab, other: BrowserTab, spots: [Spot]) -> Bool {
  spots.all(spot => distance(colors(one, [spot])[0], colors(other, [spot])[0]) <= 9)
}

// This tries every way of losing the hats and backgrounds before the letter's last touch. Spots
// that keep their top patch are left to the test of removals above.
test "the face is called uncovered exactly when the canvas looks as it did for the letter" {
  set_time_limit(4m)
  case = case.numbered(each(96, 309))
  (motifs, age) = (case.painting.motifs(), case.letter_age)
  var removals: List<List<Motif>> = [motifs[age..]]
  for motif in motifs[..age - 1].filter(motif => motif.part != :smile) {
    removals.append(removals.map(removed => removed + [motif]))
  }

  (wanted, flawless) = (case.painting.at_age(age), open_closed(case, motifs[age..]))
  for removed in removals[1..] {
    (cleaned, tab) = (case.painting.without(removed), open_closed(case, removed))
    changed = every_spot().filter(spot => cleaned.surface(spot) != wanted.surface(spot))
    expect tab.is_visible("The face. This is the version in the letter.")
      == look_alike(tab, flawless, changed)
    tab.close()
  }
}

// The swab hides a few spots, and the edges of its track are only half rubbed.
test "while a patch is being rubbed off, a spot shows it or else what lay just beneath it" {
  set_time_limit(4m)
  sixth = case.numbered(6)
  spots = spots_of(sixth)
  before = colors(open_closed(sixth, [:window]), spots)
  after = colors(open_closed(sixth, [:window, :library]), spots)

  var study = marking(sixth, [:top_hat, :library, :window])
  study.set_count(11)
  tab = open_study(6, study)
  tab.set_frame_rate(4)
  tab.click("Remove 3 patches for good")
  tab.click("Apply the solvent")
  wait(2000ms)
  expect tab.is_visible("Taking off: Library…")

  var waiting = 0, cleaned = 0, others = 0
  for at, color in colors(tab, spots) {
    match (color == before[at], color == after[at]) {
      (true, false) => waiting += 1
      (false, true) => cleaned += 1
      (false, false) => others += 1
      (true, true) => {}
    }
  }

  expect waiting > 200 and cleaned > 200 and others < spots.size / 10
}
