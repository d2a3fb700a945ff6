import ../rules/fixtures { strip }
import ../rules/painting { Patch }

fn tools_for(patches: List<Patch>) -> List<Tool>? {
  solve(Painting { patches }).map(solution => solution.probes.map(probe => probe.tool))
}

test "a painting whose patches all show needs no probes" {
  expect tools_for([strip(:sea, :azurite, 0, 40), strip(:crown, :madder, 20, 60)]) == some([])
}

test "buried patches need the scans that pick them up, and a pinprick to order them" {
  patches: List<Patch> = [
    strip(:crown, :vermilion, 20, 50),
    strip(:turban, :bone_black, 20, 50),
    strip(:sea, :madder, 0, 80),
  ]
  expect tools_for(patches) == some([:infrared, :xray, :pinprick])
}

test "buried twins that nothing can tell apart have no solution" {
  patches: List<Patch> = [
    strip(:crown, :vermilion, 20, 50),
    strip(:turban, :vermilion, 30, 60),
    strip(:sea, :madder, 0, 80),
  ]
  expect tools_for(patches) is none
}

test "a patch that no scan can trace is still sampled" {
  painting = Painting { patches: [strip(:crown, :madder, 20, 50), strip(:sea, :azurite, 0, 80)] }
  solution = solve(painting) else panic("it has a solution")
  expect solution.traced == [:sea]
  expect solution.probes.map(probe => painting.core(probe.spot)) == [[:madder, :azurite]]
}
