import json
import test_tabs { BrowserTab, becomes_true, css, wait }
import ./player { color_in_grove, open_saved, open_text, play_day, saved_skyline }
import ./rules/game { Game }
import ./rules/keeper
import ./rules/plans { first_plan }
import ./rules/sample_games { eve_of_triumph, umbrella_after, with_twigs }
import ./rules/twig { Twig }

with test_tabs

// Whether there's any yellow along a line through the umbrella's canopy.
fn has_blossom(tab: BrowserTab) -> Bool {
  List
    .filled_by(50, i => color_in_grove(tab, 1000 + 8 * i, 650))
    .any(color => color.r > 190 and color.b < 110)
}

test "winning shows the banner once, sets a record, and leads on to the next grove" {
  set_time_limit(120s)
  tab = open_saved(eve_of_triumph(:shade))
  expect tab.count(css(".record")) == 0
  expect not has_blossom(tab)
  tab.click("Fast")
  play_day(tab)
  wait(2s)
  expect has_blossom(tab)
  expect tab.is_visible("First Shade, sculpted in 3 days")
  expect tab.texts(css(".record")) == ["3 days"] and tab.count(css(".finished")) == 1

  tab.click("On to The Gateway")
  expect tab.texts(css(".plot h2")) == ["Arch"] and tab.count(css(".triumph")) == 0
  tab.click("First Shade")
  tab.click("Keep tending")
  wait(2s)
  expect tab.is_visible("Start day 4") and tab.count(css(".triumph")) == 0
  tab.click("Replant")
  expect tab.texts(css(".record")) == ["3 days"]
}

test "winning The Long Skyline leads on to the first plan, which has no record yet" {
  set_time_limit(120s)
  tab = open_saved(eve_of_triumph(:skyline))
  tab.click("Fast")
  play_day(tab)
  tab.click("On to My Skyline")
  expect tab.is_visible("Start day 1") and saved_skyline(tab) == Game(:planned(first_plan))
  expect tab.attribute("My Skyline", "aria-current") == "true"
  expect tab.count(css(".record")) == 1 and tab.has_text("The Long Skyline", "17 days")
}

test "My Skyline's banner leads nowhere, and offers only a postcard" {
  set_time_limit(120s)
  tab = open_saved(umbrella_after(3, 85))
  expect tab.texts(css(".triumph button")) == ["Save a postcard"]
}

test "a finished shape brings no banner and no record while a giraffe goes hungry" {
  set_time_limit(120s)

  // Every twig that's left is too bitter to eat.
  var won = eve_of_triumph(:shade)
  keeper.play_day(edit won)
  twigs = won.grove.twigs.map(twig => Twig { ..twig, bitterness: 9, thorns: 3 })
  tab = open_saved(with_twigs(Game(:shade), twigs))
  tab.click("Fast")
  tab.click("Start day 1")
  wait(500ms)
  expect tab.count(css(".finished")) == 1
  expect becomes_true(15s, () => tab.texts(css(".doing")) == List.filled(3, "Went hungry"))
  expect tab.count(css(".triumph")) == 0 and tab.count(css(".record")) == 0
}

test "on a phone every grove's name is shown whole, with its record" {
  set_time_limit(120s)
  records = `["shade",3],["gateway",12],["noon",3],["skyline",17],[{"planned":`
    + json.encode(first_plan)
    + `},17]`
  tab = open_text(`{"last_site":"my_skyline","records":[` + records + "]}")
  expect tab.count(css(".record")) == 5
  for width in [320, 390, 700] {
    tab.resize(width, 800)
    expect tab.bounding_boxes(css(".groves button"))
      .all(box => box.x >= 0.0 and box.x + box.width <= F64(width))
    expect not tab.overflows_horizontally(css(".groves"))
  }
}
