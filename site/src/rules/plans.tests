import ./sites { Site }

fn plan_of(row: [Piece]) -> Plan { Plan { row, mark: 75 } }

test "the first plan is laid out as The Long Skyline is" {
  expect first_plan.width() == 4200 and first_plan.trunks() == Site.skyline.trunks()
  expect first_plan.plots() == Site.skyline.plots()
}

test "a short row is centered in 2400, and a long one ends 420 after its last trunk" {
  (row, width, trunks) = each<(List<Piece>, Int, List<Place>)>(
    ([], 2400, []),
    ([:wild, :umbrella], 2400, [840, 1560]),
    ([:arch, :wild], 2400, [600, 1080, 1800]),
    ([:hourglass, :wild, :umbrella], 2400, [480, 1200, 1920]),
    ([:arch, :wild, :wild], 2760, [420, 900, 1620, 2340]),
    ([:arch, :arch, :wild, :umbrella], 3960, [420, 900, 1620, 2100, 2820, 3540]),
  )
  expect plan_of(row).width() == width and plan_of(row).trunks() == trunks
}

test "each shape has its own trees and widths, and is centered on them" {
  (thin, thick) = ([40; 5], [180; 5])
  expect plan_of([:own(thin), :arch, :wild, :own(thick)]).plots() == [
    Plot { shape: :own(thin), x: 420, trees: [0] },
    Plot { shape: :arch, x: 1380, trees: [1, 2] },
    Plot { shape: :own(thick), x: 3060, trees: [4] },
  ]
}

test "a plan that isn't allowed is refused with its reason" {
  (row, reason) = each<(List<Piece>, Refusal?)>(
    ([], :no_wild_tree),
    ([:arch], :no_wild_tree),
    ([:wild], :no_shape),
    ([:wild, :wild], :no_shape),
    ([:arch, :arch, :arch, :wild], :too_many_trees(7)),
    (List.filled(500, Piece.own([0; 5])), :too_many_trees(500)),
    ([:wild, :own([240; 5])], :nothing_to_clear(1)),
    ([:own([40; 5]), :wild, :own([300; 5])], :nothing_to_clear(2)),
    ([:wild, :own([0, 0, 0, 0, 320])], :off_scale),
    ([:wild, :own([0, 0, 30, 0, 0])], :off_scale),
    ([:wild, :own([Int.min_value(), 0, 0, 0, Int.max_value()])], :off_scale),
    ([:wild, :own([0; 5])], none),
    ([:arch, :arch, :wild, :umbrella], none),
  )
  expect plan_of(row).refusal() == reason
}

test "a mark is from 50 to 100, in steps of 5" {
  marks = List.filled_by(300, i => i - 100)
  expect marks.filter(mark => Plan { ..first_plan, mark }.refusal() is none)
    == [50, 55, 60, 65, 70, 75, 80, 85, 90, 95, 100]
}

test "each shape's twigs to clear are counted by its own outline" {
  (row, counts) = each<(List<Piece>, List<Int?>)>(
    (first_plan.row, [82, none, 64, none, 22]),
    ([:own([40; 5]), :wild, :own([180; 5]), :own([0, 0, 0, 300, 300])], [66, none, 8, 44]),
  )
  expect List.filled_by(row.size, place => plan_of(row).twigs_to_clear(place)) == counts
}
