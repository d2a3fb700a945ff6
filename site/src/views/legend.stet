// Says which outline is which, and what the shade means, while a doubt is chosen.
import ../draw/guides { color_of, dashes_of }
import ../game
import ../rules/guide { Guide, Outline }
import ../rules/pigment { Pigment }

pub view Legend(guide: Guide) {
  <div class="legend" role="status">
    <ul>
      for line in guide.outlines key line.motif {
        <li>
          <svg viewBox="0 0 27 4" aria-hidden="true">
            <line
              x1="0"
              y1="2"
              x2="27"
              y2="2"
              stroke={color_of(line.role)}
              stroke-width="3"
              stroke-dasharray={dashes_of(line.role).map(length => "{length}").join(" ")}
            />
          </svg>
          {name_of(line)}
        </li>
      }
    </ul>
    <p>
      if guide.shading != :both {
        "Both are {pigment_of(guide.outlines[0]).label}, and look alike in a sample, so the shade is where just one lies."
      } else {
        "The shade is where both lie."
      }
    </p>
  </div>
}

fn pigment_of(line: Outline) -> Pigment { game.case.painting.pigment_of(line.motif) }

fn name_of(line: Outline) -> Text {
  if line.role is :first | :second { return line.motif.label }
  "{line.motif.label} (also {pigment_of(line).label})"
}
