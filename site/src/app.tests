import test_tabs { BrowserTab, TestColor, css, open_tab, wait }

with test_tabs

// The color at a place in the first grove, in the rules' centimeters.
fn color_in_grove(tab: BrowserTab, x: Int, y: Int) -> TestColor {
  scale = tab.bounding_box(css(".stage canvas")).width / 2400.0
  tab.color_at(css(".stage canvas"), F64(x) * scale, (848.0 - F64(y)) * scale)
}

fn is_leaf(color: TestColor) -> Bool { color.g > color.r and color.g > color.b + 25 }

test "the three trees are painted where they stand, with sky between them" {
  tab = open_tab("/")
  wait(100ms)
  expect [430, 815, 1200, 1585, 1970].map(x => is_leaf(color_in_grove(tab, x, 470)))
    == [true, false, true, false, true]
}
