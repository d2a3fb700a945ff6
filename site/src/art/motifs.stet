// Finds the picture for each motif.
import ../rules/motif { Motif }
import ./hats
import ./mark { Mark }
import ./props
import ./scenes
import ./smiles

pub fn marks_of(motif: Motif) -> List<Mark> {
  match motif {
    :quiet_smile => smiles.quiet_smile()
    :grin => smiles.grin()
    :smirk => smiles.smirk()
    :frown => smiles.frown()
    :pout => smiles.pout()
    :moustache => smiles.moustache()
    :tongue => smiles.tongue()
    :rose => smiles.rose()
    :tricorn => hats.tricorn()
    :top_hat => hats.top_hat()
    :plumed_hat => hats.plumed_hat()
    :crown => hats.crown()
    :straw_hat => hats.straw_hat()
    :turban => hats.turban()
    :frigate => hats.frigate()
    :fools_cap => hats.fools_cap()
    :night => scenes.night()
    :sea => scenes.sea()
    :volcano => scenes.volcano()
    :garden => scenes.garden()
    :library => scenes.library()
    :curtain => props.curtain()
    :column => props.column()
    :window => props.window()
    :tapestry => props.tapestry()
  }
}

test "all but the smiles stay inside their solids, so their silhouettes are exact" {
  for motif in Motif.all.filter(motif => motif.part != :smile) {
    expect marks_of(motif)[0].touch == :solid
  }
}
