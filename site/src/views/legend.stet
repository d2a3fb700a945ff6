// Says which outline is which, and what the shade means, while a doubt is chosen.
import ../draw/guides { color_of, dashes_of }
import ../game
import ../rules/guide { Guide, Outline }
import ../rules/pigment { Pigment }

pub view Legend(guide: Guide) {
  <div class="legend" role="status">
    <ul>
      for line in guide.outlines key line.motif {
        <li>
          <svg viewBox="0 0 27 4" aria-hidden="true">
            <line
              x1="0"
              y1="2"
              x2="27"
              y2="2"
              stroke={color_of(line.role)}
              stroke-width="3"
              stroke-dasharray={dashes_of(line.role).map(length => "{length}").join(" ")}
            />
          </svg>
          {name_of(line)}
        </li>
      }
    </ul>
    <p>{words_for(guide)}</p>
  </div>
}

fn words_for(guide: Guide) -> Text {
  alike = "Both are {pigment_of(guide.outlines[0]).label}, and look alike in a sample, so the shade is where just one lies"
  match guide.shading {
    :both => "The shade is where both lie."
    :one_and_go_between => "{alike}, with a patch of another pigment that it's in doubt with. It may take more than one prick."
    :just_one => "{alike}. Another scan may be needed first."
  }
}

fn pigment_of(line: Outline) -> Pigment { game.case.painting.pigment_of(line.motif) }

fn name_of(line: Outline) -> Text {
  if line.role is :first | :second { return line.motif.label }
  "{line.motif.label} (also {pigment_of(line).label})"
}
