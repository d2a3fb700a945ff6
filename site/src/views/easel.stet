// The framed portrait, the tools that can be used on it, and the marks that they leave.
import icons { Icon }
import widgets/tabs
import ./aiming { Pointer, click_of, handle_key, handle_pointer, pointer_of }
import ./legend { Legend }
import ./readout { Readout }
import ../bench
import ../game
import ../rules/display { Mode }
import ../rules/grid { Spot, column_of, columns, row_of, rows }
import ../rules/probe { Probe }
import ./portrait { Outlines, Portrait }

pub view Easel() {
  <section id="easel" class="easel" class.guiding={bench.guide is not none} aria-label="The easel">
    <tabs.Tabs
      id="tools"
      aria-label="Tools"
      items={bench.modes}
      selected={bench.mode}
      on.select={bench.choose(value)}
    >
      view label(mode) { <ModeLabel mode={mode}/> }
    </tabs.Tabs>
    <tabs.Panel id="tools">
      <div
        class="frame"
        tabindex="0"
        role="application"
        aria-label="The portrait on the easel. Aim with the arrow keys, and press Enter to use the tool."
        on.keydown={if event.target_is_self { handle_key(event) }}
      >
        <Stage/>
      </div>
    </tabs.Panel>
    if bench.guide is some(guide) { <Legend guide={guide}/> }
    <Readout/>
  </section>
}

view ModeLabel(mode: Mode) {
  match mode {
    :look => {
      <Icon name={icons.eye}/>
      <span class="name">"Look"</span>
    }
    :result => <span class="name">"As you left her"</span>
    :archive(age) => <span class="name">"As she was in {game.story.years[age]}"</span>
    :layers => <span class="name">"Every layer"</span>
    :preview => {
      <Icon name={icons.layers}/>
      <span class="name">"Preview"</span>
    }
    :use(tool) => {
      <span class="name">"{tool.label} "</span>
      <span class="coin">"{tool.cost}"</span>
    }
  }
}

view Stage() {
  // A click is put down to the pointer that last came down.
  var last_down = Pointer.mouse

  <div
    id="stage"
    class="stage"
    class.armed={bench.mode is :use(_)}
    role="presentation"
    on.pointermove={handle_pointer(pointer_of(event), :move, event)}
    on.pointerleave={handle_pointer(pointer_of(event), :leave, event)}
    on.pointerdown={
      @last_down = pointer_of(event)
      handle_pointer(@last_down, :down, event)
    }
    on.click={handle_pointer(@last_down, click_of(event), event)}
  >
    <Portrait/>
    <Outlines/>
    for at, probe in game.study.probes key at {
      if bench.mode != :use(probe.tool) { continue }
      if probe.tool == :pinprick {
        <Pin spot={probe.spot} label="{at + 1}"/>
      } else {
        <Plate probe={probe} label="{at + 1}"/>
      }
    }
    if bench.probe is some(probe) and probe.tool != :pinprick { <Plate probe={probe} is_aim/> }

    // This is the spot that the line under the easel is about, which needn't be a plate's middle.
    if bench.aim is some(spot) and bench.mode is :look | :use(_) { <Pin spot={spot} is_aim/> }
  </div>
  if @last_down == :finger and bench.probe is some(probe) and not game.study.probes.has(probe) {
    <div class="till">
      <button class="primary pay" on.click={bench.fire()}>
        "{probe.tool.label} here, for {probe.tool.cost.with_noun("florin", "florins")}"
      </button>
    </div>
  }
}

fn percent(part: F64, whole: Int) -> F64 { 100.0 * part / F64(whole) }

view Pin(spot: Spot, label: Str = "", is_aim: Bool = false) {
  <div
    class="pin"
    class.aim={is_aim}
    style.left="{percent(F64(column_of(spot)) + 0.5, columns)}%"
    style.top="{percent(F64(row_of(spot)) + 0.5, rows)}%"
  >
    <span>{label}</span>
  </div>
}

view Plate(probe: Probe, label: Str = "", is_aim: Bool = false) {
  plate = probe.plate()

  <div
    class="plate"
    class.aim={is_aim}
    style.left="{percent(F64(plate.left), columns)}%"
    style.top="{percent(F64(plate.top), rows)}%"
    style.width="{percent(F64(plate.right - plate.left), columns)}%"
    style.height="{percent(F64(plate.bottom - plate.top), rows)}%"
  >
    <span>{label}</span>
  </div>
}
