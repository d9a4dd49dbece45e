import ./sites { Site }

fn plan_of(row: [Piece]) -> Plan { Plan { row, mark: 75 } }

test "the first plan is laid out as The Long Skyline is" {
  expect first_plan.width() == 4200 and first_plan.trunks() == Site.skyline.trunks()
  expect first_plan.plots() == Site.skyline.plots()
}

test "a short row is centered in 2400, and a long one ends 420 after its last trunk" {
  (row, width, trunks) = each<(List<Piece>, Int, List<Place>)>(
    ([], 2400, []),
    ([:wild, :umbrella], 2400, [840, 1560]),
    ([:arch, :wild], 2400, [600, 1080, 1800]),
    ([:hourglass, :wild, :umbrella], 2400, [480, 1200, 1920]),
    ([:arch, :wild, :wild], 2760, [420, 900, 1620, 2340]),
    ([:arch, :arch, :wild, :umbrella], 3960, [420, 900, 1620, 2100, 2820, 3540]),
  )
  expect plan_of(row).width() == width and plan_of(row).trunks() == trunks
}

test "each shape has its own trees and widths, and is centered on them" {
  (thin, thick) = ([40; 5], [180; 5])
  expect plan_of([:own(thin), :arch, :wild, :own(thick)]).plots() == [
    Plot { shape: :own(thin), x: 420, trees: [0] },
    Plot { shape: :arch, x: 1380, trees: [1, 2] },
    Plot { shape: :own(thick), x: 3060, trees: [4] },
  ]
}
