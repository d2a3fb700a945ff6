import ../rules/pigment { Pigment }

// A dab of a pigment, and its name.
pub view Swatch(pigment: Pigment) {
  <span class="swatch">
    <i style.background-color="rgb({pigment.color >> 16} {(pigment.color >> 8) & 0xff} {pigment.color & 0xff})"></i>
    {pigment.label}
  </span>
}
