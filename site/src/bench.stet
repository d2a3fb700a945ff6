// What the player has in hand, and where they're pointing it. None of this is saved.
import widgets/toasts
import ./game
import ./rules/display { Mode }
import ./rules/doubt { Doubt }
import ./rules/grid { Spot, column_of, row_of, spot_at }
import ./rules/guide { Guide }
import ./rules/motif { Motif }
import ./rules/probe { Probe, aimed }
import ./rules/study { Refusal }

var chosen = Mode.look
pub var aim: Spot? = none

// The patch whose card is under the pointer.
var pointed_at: Motif? = none

pub live lit = display.lit(game.study, @pointed_at)

pub live modes: List<Mode> = if game.study.is_committed {
  [:result, :archive(if @chosen is :archive(age) { age } else { game.case.letter_age }), :layers]
} else {
  [:look, :use(:pinprick), :use(:infrared), :use(:xray), :preview]
}

pub live mode = if @modes.has(@chosen) { @chosen } else { @modes[0] }

// The probe that a click would pay for.
pub live probe: Probe? = if @mode is :use(tool) and @aim is some(spot) {
  aimed(tool, spot)
} else {
  none
}

var chosen_doubt: Doubt? = none

// The doubt that the easel shows, until it's settled.
pub live doubt: Doubt? = game.doubts.first_where(listed => listed == @chosen_doubt)

pub live guide: Guide? =
  @doubt.map(shown => guide.of(game.case.painting, game.study.order, game.doubts, shown))

pub fn choose(mode: Mode) {
  if mode != @chosen { @chosen_doubt = none }
  @chosen = mode
}

// Choosing a doubt again puts it down, and leaves the pinprick in hand.
pub fn choose_doubt(wanted: Doubt) {
  @chosen_doubt = if @doubt == wanted { none } else { wanted }
  @chosen = :use(:pinprick)

  // A finger's last aim would otherwise bring up the button that pays, for some other place.
  @aim = none
}

pub fn clear() {
  @chosen = :look
  @chosen_doubt = none
  @aim = none
  @pointed_at = none
}

pub fn aim_at(spot: Spot?) { @aim = spot }

pub fn light_up(motif: Motif?) { @pointed_at = motif }

// The keyboard's aim starts between the eyes.
pub fn nudge(across: Int, down: Int) {
  from = @aim else spot_at(40, 44)
  @aim = spot_at(column_of(from) + across, row_of(from) + down)
}

pub fn fire() {
  paid_for = @probe else return
  game.examine(paid_for) catch refusal { toasts.show(excuse(refusal), kind: :warning) }
}

table excuse(refusal: Refusal) -> Str {
  :committed  => "This case is closed."
  :too_costly => "You haven't enough florins left for that."
  :repeated   => "You've already examined just that place."
}
