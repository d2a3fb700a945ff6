// What each examination found, and whether the player's order fits it.
import browser
import ../draw/graphics
import ../draw/section
import ../game
import ./checks { Fit }
import ./doubts { Doubts }
import ../rules/advice { Advice, for_band }
import ../rules/evidence { Band }
import ../rules/grid { Spot }
import ../rules/ordering { Pair }
import ../rules/viewing { Viewing, by_eye }

pub view Evidence() {
  <section class="evidence" aria-label="Evidence">
    <h2>"Evidence"</h2>
    if game.study.probes.is_empty() and not game.study.is_committed {
      <p class="muted">
        "Start with a pinprick in her hat. It shows every layer at one spot, and which scans are worth buying."
      </p>
    }
    for at, probe in reverse game.study.probes key at {
      <article>
        <h3><span class="number-tag">"{at + 1}"</span>" {probe.tool.label}"</h3>
        if viewing.of(probe) is some(scan) {
          <Sighting of={scan}/>
        } else {
          // Its picture is drawn once, and a loaded copy may put another sample in this row.
          <Sample key={probe.spot} spot={probe.spot}/>
        }
      </article>
    }
    <article>
      <h3>"By eye"</h3>
      <Sighting of={by_eye}/>
    </article>
    if not game.study.is_committed { <Doubts/> }
  </section>
}

view Sighting(of: Viewing) {
  live finding = of.finding(game.case.painting)
  live pairs = of.pairs(game.case.painting)

  <p class="found">
    if @finding.traced.is_empty() {
      "No patch shows clearly."
    } else {
      "Shows: {@finding.traced.map(motif => motif.label).join(", ")}."
    }
    if @finding.glimpsed.any(motif => not game.study.order.has(motif)) {
      " Something else shows, but too little of it to trace."
    }
  </p>
  if evidence.conflict(@pairs, game.study.order) is some(pair) {
    <Fit
      fits={false}
      words="{pair.newer.label} was painted after {pair.older.label}, so list it higher."
    />
  } else if @pairs.any(pair => is_listed(pair)) {
    <Fit fits words="Your order fits."/>
  }
}

fn is_listed(pair: Pair) -> Bool {
  game.study.order.has(pair.older) and game.study.order.has(pair.newer)
}

view Sample(spot: Spot) {
  live sample = evidence.sample_at(game.case.painting, spot, game.study.order)
  live core = @sample.bands.map(band => band.pigment)
  live bands = @sample.bands.reversed()
  live traced = evidence.traced_at(game.case.painting, spot, game.study.order).reversed()

  <div class="sample">
    <canvas
      key={graphics.restarts}
      width={section.width}
      height={section.band_height * (@bands.size + 1)}
      aria-hidden="true"
      on.mount={section.draw(element, @bands.map(band => band.pigment), spot)}
    ></canvas>
    <ol aria-label="Layers, from the top">
      for at, band in @bands key at {
        <li>
          "{band.pigment.label} "
          <BandName band={band} advice={for_band(@core, @core.size - 1 - at)}/>
        </li>
      }
      <li class="muted">"The original"</li>
    </ol>
  </div>
  if not @sample.fits {
    <Fit
      fits={false}
      words="From the top, your order gives {@traced.map(layer => layer.motif.label).join(", ")} here, which doesn't fit."
    />
  } else if @traced.size > 1 {
    <Fit fits words="Your order fits."/>
  }
}

view BandName(band: Band, advice: Advice) {
  match band.source {
    :patch(motif) => <small>{motif.label}</small>
    :perhaps(motifs) => <small class="untraced">
      "{motifs.reversed().map(motif => motif.label).join(", ")}, or not traced"
    </small>
    :untraced => <small class="untraced">"Not traced: {words_for(advice)}"</small>
    :unclear => <small>"?"</small>
  }
}

table words_for(advice: Advice) -> Str {
  :either_scan => "try either scan"
  :xray        => "try X-ray"
  :infrared    => "try infrared"
  :no_scan     => "no scan sees it"
}
