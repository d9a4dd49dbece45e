// Running a day, and taking one back.
import test_tabs { BrowserTab, becomes_true, css, wait }
import ./player { after_one_day, open_game, open_saved, place_of, work }
import ./rules/sample_games { idle_until }

with test_tabs

test "a day waits to be started, can be paused, and ends at the next dawn" {
  set_time_limit(120s)
  tab = open_game()
  wait(2s)
  expect tab.texts(css(".count")) == ["0/16", "0/12", "0/8"]
  tab.click("Start day 1")
  wait(3s)
  tab.click("Pause")
  wait(1s)
  meals = tab.texts(css(".count"))
  wait(6s)
  expect tab.texts(css(".count")) == meals
  tab.click("Resume")
  tab.click("Fast")
  expect becomes_true(10s, () => tab.is_visible("Start day 2"))
  expect tab.texts(css(".tag")) == ["Juma & Toto", "Amara"]
}

test "Undo takes back a day, even a paused one, and a replanting" {
  set_time_limit(120s)
  tab = after_one_day()
  tab.click("Start day 2")
  wait(2s)
  tab.click("Pause")
  tab.click("Undo")
  expect tab.is_visible("Start day 2") and work(tab) == ["62 twigs to clear, 0 gaps"]
  tab.click("Replant")
  expect tab.is_visible("Start day 1") and place_of(tab, "Water") == 630
  tab.click("Undo")
  expect tab.is_visible("Start day 2")
  tab.click("Undo")
  expect work(tab) == ["82 twigs to clear, 0 gaps"] and place_of(tab, "Water") == 990
  expect tab.is_disabled("Undo")
  tab.click("Start day 1")
  expect tab.is_visible("Pause")
}

test "one Undo brings a grove back, however many times Replant was pressed" {
  set_time_limit(120s)
  tab = open_saved(idle_until(:shade, 2))
  for _ in 0..each(2, days_to_undo + 1) { tab.click("Replant") }
  tab.click("Undo")
  expect tab.is_visible("Start day 2")
}

fn outward_state(tab: BrowserTab) -> (List<Text>, Int) {
  (tab.texts(css("#go")), place_of(tab, "Water"))
}

test "whatever was pressed, each Undo takes something back, and the last restores the grove" {
  set_time_limit(10m)
  tab = open_saved(idle_until(:shade, 2))
  first = outward_state(tab)
  for _ in 0..3 {
    match each("Replant", "p", "left") {
      "Replant" => tab.click("Replant")
      key => tab.press_in("Water", key)
    }
  }

  while tab.is_enabled("Undo") {
    before = outward_state(tab)
    tab.click("Undo")
    expect outward_state(tab) != before
  }

  expect outward_state(tab).0 == first.0
}
