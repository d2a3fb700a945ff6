// Every repainting was laid on a coat of one pigment, which decides what the scans make of it.
// An X-ray adds up the densities, and infrared goes down until a pigment blocks it.
pub table Pigment | label: Str      | density: Int | blocks_infrared: Bool | color: Int {
  lead_white      | "Lead white"    | 3            | false                 | 0xf3ecd9
  vermilion       | "Vermilion"     | 2            | false                 | 0xdc4a2b
  naples_yellow   | "Naples yellow" | 1            | false                 | 0xebc04f
  azurite         | "Azurite"       | 1            | true                  | 0x4a7fd0
  green_earth     | "Green earth"   | 0            | true                  | 0x6f9e62
  bone_black      | "Bone black"    | 0            | true                  | 0x4b4650
  madder          | "Madder"        | 0            | false                 | 0xc9629b
}
