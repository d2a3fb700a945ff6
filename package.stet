stet 56 sha384:658c0ceddce032c2ec93ad0d6c2df790ca35b82e3f3ce2910de0543e517042ed50e513aa28f6096ac7d51be6bb79e9c1

// The sites that the page may load from or send to. It checks each address against this as it runs (stet doc NEEDS, Pages).
limits site
  may connect to self

  // The casebook is saved by one module, and no view can hand it a change of its own.
  only site/src/saving may use storage.slot, Storage
  only site/src/game, site/src/standings may use site/src/saving.change

  // A view gets what lies at a spot from the rules, which know what's been paid for.
  only site/src/rules/, site/src/audit/ may use site/src/rules/painting.Painting.stack
  only site/src/rules/, site/src/audit/ may use site/src/rules/painting.Painting.surface
  only site/src/rules/, site/src/audit/ may use site/src/rules/painting.Painting.density
  only site/src/rules/, site/src/audit/ may use site/src/rules/painting.Painting.infrared
  only site/src/rules/, site/src/audit/ may use site/src/rules/painting.Painting.core

ui site/
