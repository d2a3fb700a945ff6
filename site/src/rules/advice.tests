test "azurite is sent to either scan only if nothing above it stops infrared" {
  expect for_band([:bone_black, :azurite, :lead_white], 1) == :either_scan
  expect for_band([:azurite, :madder, :green_earth], 0) == :xray
}

test "a pigment that only infrared sees is sent there, even from under another" {
  expect for_band([:green_earth, :bone_black], 0) == :infrared
  expect for_band([:madder], 0) == :no_scan
}
