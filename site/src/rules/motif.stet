// The things that an owner may have had painted in. No portrait has the same one twice, so a motif
// also serves as the name of a patch.
import json { Json }

// A scene fills the whole background, and a prop stands at one side of it.
pub type Part = smile | hat | scene | prop

pub table Motif | part: Part | label: Str {
  quiet_smile   | :smile     | "Quiet smile"
  grin          | :smile     | "Toothy grin"
  smirk         | :smile     | "Smirk"
  frown         | :smile     | "Frown"
  pout          | :smile     | "Beauty spot"
  moustache     | :smile     | "Moustache"
  tongue        | :smile     | "Rude tongue"
  rose          | :smile     | "Bitten rose"
  tricorn       | :hat       | "Tricorn"
  top_hat       | :hat       | "Top hat"
  plumed_hat    | :hat       | "Plumed hat"
  crown         | :hat       | "Crown"
  straw_hat     | :hat       | "Straw hat"
  turban        | :hat       | "Turban"
  frigate       | :hat       | "Frigate"
  fools_cap     | :hat       | "Fool's cap"
  night         | :scene     | "Starry night"
  sea           | :scene     | "Open sea"
  volcano       | :scene     | "Volcano"
  garden        | :scene     | "Parkland"
  library       | :scene     | "Library"
  curtain       | :prop      | "Curtain"
  column        | :prop      | "Column"
  window        | :prop      | "Window"
  tapestry      | :prop      | "Tapestry"
}

pub Motif is Json
