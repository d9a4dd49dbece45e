import test_tabs { BrowserTab, TestColor, css, wait }
import ./player { after_one_day, color_in_grove, is_leaf, move, open_game, open_still }
import ./rules/game { Game }
import ./rules/keeper
import ./rules/sample_games { forged }

with test_tabs

test "the three trees are painted where they stand, with sky between them" {
  tab = open_game()
  tab.click("Guides")
  wait(600ms)
  expect [430, 815, 1200, 1585, 1970].map(x => is_leaf(color_in_grove(tab, x, 470)))
    == [true, false, true, false, true]
}

test "eaten leaves are gone from the picture, and their surviving buds are shown" {
  set_time_limit(120s)
  tab = after_one_day()
  tab.click("Guides")
  wait(1s)

  var model = Game(:shade)
  model.move_lure(:water, 990)
  keeper.play_day(edit model)
  twigs = model.grove.twigs.filter(twig => twig.tree == 1)
  pink = twigs.filter(twig => {
    color = color_in_grove(tab, twig.x, twig.y)
    color.r > 230 and color.b > color.g + 10
  })

  expect pink.size > 3 and pink == twigs.filter(twig => twig.clusters == 0 and twig.has_bud)
}

table Ink | code: Int {
  paper   | 0xffffff
  leaf    | 0x3f8444
  alarm   | 0xb3261e
  drop    | 0x2b8fcb
  crystal | 0xd9738c
}

fn is_ink(color: TestColor, ink: Ink) -> Bool {
  (color.r - (ink.code >> 16)).abs() <= 4
    and (color.g - ((ink.code >> 8) & 255)).abs() <= 4
    and (color.b - (ink.code & 255)).abs() <= 4
}

// Which of the bubbles' inks are on a level line through the grove. The middle of a bubble is 94 cm
// above the mouth.
fn inks_along(tab: BrowserTab, y: Int, from: Int, to: Int, step: Int = 4) -> List<Ink> {
  colors = List.filled_by((to - from) / step, i => color_in_grove(tab, from + step * i, y))
  Ink.all.filter(ink => colors.any(color => is_ink(color, ink)))
}

test "a hungry giraffe has a leaf in a bubble over its head, and a fed one has nothing" {
  set_time_limit(120s)
  is_hungry = each(true, false)
  tab = open_still(forged(Game(:shade), `"is_hungry":false`, `"is_hungry":` + "{is_hungry}"))

  // Juma's mouth is at 1409 and 493 up, and Toto's is at 1109 and 205 up.
  expected: List<Ink> = if is_hungry { [:paper, :leaf] } else { [] }
  expect inks_along(tab, 587, 1377, 1441) == expected
    and inks_along(tab, 299, 1077, 1141) == expected
}

test "a sulking giraffe has an exclamation mark over its head" {
  set_time_limit(120s)
  tab = open_still(forged(Game(:shade), `"activity":"idle"`, `"activity":"sulking"`))

  // Juma's head droops to 1348 and 421 up.
  expect inks_along(tab, 521, 1316, 1380) == [:paper, :alarm]
}

test "on the way to its lure, a giraffe thinks of salt or of water" {
  set_time_limit(120s)
  tab = open_game()
  move(tab, "Water", 130)
  move(tab, "Salt", 2280)
  tab.click("Start day 1")
  wait(500ms)
  tab.click("Pause")
  wait(1s)
  expect inks_along(tab, 577, 1700, 2100, step: 8).filter(ink => ink != :paper) == [:crystal]
  expect inks_along(tab, 472, 400, 800, step: 8).filter(ink => ink != :paper) == [:drop]
}

test "the calf is painted at its present size, which is the size on its card" {
  set_time_limit(120s)
  (growth, mouth_x, mouth_y, reach) = each((0, 1109, 205, "2.46"), (12, 1128, 276, "3.30"))
  tab = open_still(forged(Game(:shade), `"growth":0`, `"growth":` + "{growth}"))
  expect tab.texts(css(".reach"))[2] == "calf, to {reach} m"

  // Its muzzle is the only pale thing in front of the middle tree. A day's growth lifts it 6 cm.
  heights = List.filled_by(60, i => 160 + 3 * i)
  muzzle = heights.filter(y => color_in_grove(tab, mouth_x - 8, y).r > 150)
  expect muzzle.size > 2 and (muzzle.sum() / muzzle.size - mouth_y).abs() <= 5
}
