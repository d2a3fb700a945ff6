// Sums up the evidence beside the button that commits, since the piece that an order goes against
// may be out of sight.
import icons { Icon }
import ../game
import ../rules/evidence
import ../rules/ordering { Pair }
import ../rules/probe { Probe }
import ../rules/viewing { by_eye }
import ./doubts { tally }

// These are apart from the order, so that they aren't worked out again at each move.
live probes = game.study.probes
live seen_by_eye = by_eye.pairs(game.case.painting)
live seen_by_probe = @probes.map(probe => viewing.of(probe)?.pairs(game.case.painting) else [])

fn fits(probe: Probe, seen: [Pair]) -> Bool {
  if probe.tool == :pinprick {
    evidence.sample_at(game.case.painting, probe.spot, game.study.order).fits
  } else {
    evidence.conflict(seen, game.study.order) is none
  }
}

fn misfits() -> List<Text> {
  var names = List<Text>()
  if evidence.conflict(@seen_by_eye, game.study.order) is not none {
    names.push("what the eye sees")
  }

  for at, probe in @probes {
    if not fits(probe, @seen_by_probe[at]) { names.push("{probe.tool.label} {at + 1}") }
  }

  names
}

pub view Checks() {
  live against = misfits()

  <div class="checks" role="status">
    if not @against.is_empty() {
      <Fit fits={false} words="This order goes against {@against.join(", ")}."/>
    } else if game.doubts.is_empty() {
      <Fit fits words="This order fits the evidence so far."/>
    } else {
      <p class="fit warning">
        <Icon name={icons.circle_question_mark}/>
        "This order fits, but {tally(game.doubts)}."
      </p>
    }
  </div>
}

pub view Fit(fits: Bool, words: Str) {
  <p class="fit" class.success={fits} class.danger={not fits}>
    <Icon name={if fits { icons.check } else { icons.x }}/>
    {words}
  </p>
}
