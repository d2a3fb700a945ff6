// The examinations that a player can pay for.
import json { Json }
import ./grid { Field, Spot, column_of, columns, row_of, rows, spot_at }

pub table Tool | label: Str | cost: Int {
  pinprick     | "Pinprick" | 1
  infrared     | "Infrared" | 2
  xray         | "X-ray"    | 3
}

// `spot` is where the needle goes in, or the middle of a scan's plate.
pub data Probe { tool: Tool, spot: Spot }

pub Tool is Json
pub Probe is Json

// A plate reaches this many spots each way from its middle.
const plate_reach_across = 28
const plate_reach_down = 14

// A scan that's aimed near an edge is slid back, so that none of its plate is wasted.
pub fn aimed(tool: Tool, spot: Spot) -> Probe {
  spec plate = result.plate()
  claim result.tool == tool
  claim if tool == :pinprick { result.spot == spot } else { plate.has(spot) }
  claim if tool != :pinprick {
    0 <= plate.left and plate.right <= columns and 0 <= plate.top and plate.bottom <= rows
  }

  if tool == :pinprick { return Probe { tool, spot } }
  column = column_of(spot).clamp(plate_reach_across, columns - plate_reach_across)
  row = row_of(spot).clamp(plate_reach_down, rows - plate_reach_down)
  Probe { tool, spot: spot_at(column, row) }
}

// What a scan covers.
pub fn Probe.plate(self) -> Field {
  Field {
    left: column_of(@spot) - plate_reach_across,
    top: row_of(@spot) - plate_reach_down,
    right: column_of(@spot) + plate_reach_across,
    bottom: row_of(@spot) + plate_reach_down,
  }
}

pub fn cost_of(probes: [Probe]) -> Int { probes.sum(probe => probe.tool.cost) }
