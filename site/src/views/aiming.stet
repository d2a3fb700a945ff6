// Who aims at the portrait when, and who pays: a mouse, a pen, a finger and the keys.
import ../bench
import ../rules/grid { Spot, columns, rows, spot_at }

pub type Pointer = mouse | pen | finger

// `other_click` is one that isn't a first, such as the second of a double click.
pub type Gesture = move | leave | down | first_click | other_click

type Response = nothing | aim | aim_if_unaimed | clear_aim | pay

table response_to(pointer: Pointer, gesture: Gesture) -> Response {
  // A finger can't hover, so its tap only aims, and the stage brings up a button that pays.
  :finger | :first_click or :other_click => :aim
  :finger | _                            => :nothing
  _       | :move                        => :aim
  _       | :leave                       => :clear_aim
  // A pen may come down without hovering first, and a mouse may be at rest with nothing aimed.
  :pen    | :down                        => :aim
  :mouse  | :down                        => :aim_if_unaimed
  _       | :first_click                 => :pay
  _       | :other_click                 => :aim_if_unaimed
}

pub fn handle_pointer(pointer: Pointer, gesture: Gesture, event: PointerEvent) {
  match response_to(pointer, gesture) {
    :nothing => {}
    :aim => bench.aim_at(spot_under(event))
    :aim_if_unaimed => aim_if_unaimed(event)
    :clear_aim => bench.aim_at(none)

    // A click pays for the aim that's shown. Its own place is rounded to a whole pixel, and so may
    // be in the next spot.
    :pay => {
      aim_if_unaimed(event)
      bench.fire()
    }
  }
}

fn aim_if_unaimed(event: PointerEvent) {
  if bench.aim is none { bench.aim_at(spot_under(event)) }
}

pub fn pointer_of(event: PointerEvent) -> Pointer {
  if event.touch { :finger } else if event.pen { :pen } else { :mouse }
}

pub fn click_of(event: PointerEvent) -> Gesture {
  if event.click_count == 1 { :first_click } else { :other_click }
}

fn spot_under(event: PointerEvent) -> Spot {
  column = (event.x / event.width * F64(columns)).floor().to_int_clamped(0, columns)
  row = (event.y / event.height * F64(rows)).floor().to_int_clamped(0, rows)
  spot_at(column, row)
}

// The arrows aim, and Enter or Space pays.
pub fn handle_key(event: KeyEvent) {
  stride = if event.shift { 5 } else { 1 }
  match event.key {
    "ArrowLeft" => bench.nudge(-stride, 0)
    "ArrowRight" => bench.nudge(stride, 0)
    "ArrowUp" => bench.nudge(0, -stride)
    "ArrowDown" => bench.nudge(0, stride)
    "Enter" | " " => if not event.repeat { bench.fire() }
    else => return
  }

  event.prevent_default()
}
