// What a letter calls each motif, and why an owner had it painted.
import ../rules/motif { Motif }

pub table phrase(motif: Motif) -> Str {
  :quiet_smile => "smiling gently, as if at a private joke"
  :grin        => "showing every tooth in her head"
  :smirk       => "smiling with just one side of her mouth"
  :frown       => "looking as if the milk had turned"
  :pout        => "blowing a kiss, with a spot on her cheek"
  :moustache   => "whiskered like a colonel of hussars"
  :tongue      => "putting out her tongue at us all"
  :rose        => "holding a flower between her teeth"
  :tricorn     => "a three-cornered hat"
  :top_hat     => "a hat like a chimney"
  :plumed_hat  => "a hat with half an ostrich on it"
  :crown       => "a headpiece fit for a queen"
  :straw_hat   => "a haymaker's hat"
  :turban      => "yards and yards of wound silk"
  :frigate     => "a ship in full sail"
  :fools_cap   => "a cap with bells on"
  :night       => "a sky full of stars"
  :sea         => "a great deal of salt water"
  :volcano     => "a mountain on fire"
  :garden      => "a green park with a fruit tree"
  :library     => "more books than she ever read"
  :curtain     => "a swag of red velvet"
  :column      => "a piece of a Greek temple"
  :window      => "an arch with a view of a steeple"
  :tapestry    => "a blue hanging sewn with lilies"
}

pub table reason(motif: Motif) -> Str {
  :quiet_smile => "An heir came back from the Louvre with ideas."
  :grin        => "A dentist hung her in his waiting room."
  :smirk       => "The family won its lawsuit."
  :frown       => "A bishop thought that she was enjoying herself."
  :pout        => "A dealer needed her sold by Friday."
  :moustache   => "A regiment wanted a founder, and couldn't afford a new one."
  :tongue      => "She was hung facing the neighbors."
  :rose        => "The owner had spent a week in Seville."
  :tricorn     => "A customs officer took her in place of a fine."
  :top_hat     => "A banker wished that she looked more solvent."
  :plumed_hat  => "The owner's sister had a portrait with a smaller feather."
  :crown       => "The family discovered that it was royal."
  :straw_hat   => "The simple life was in fashion, at great expense."
  :turban      => "An uncle came home from his travels, and never stopped saying so."
  :frigate     => "The navy won something."
  :fools_cap   => "A nephew had been left the portrait, and not the money."
  :night       => "A poet thought that daylight was vulgar."
  :sea         => "A shipowner wanted to see his money."
  :volcano     => "The owner had been to Naples, where it rained."
  :garden      => "The real park had been lost at cards."
  :library     => "It was cheaper than buying books."
  :curtain     => "There had been an accident with a candle."
  :column      => "Everyone else's ancestors had one."
  :window      => "Painted windows weren't taxed."
  :tapestry    => "A French count was coming to dinner."
}
