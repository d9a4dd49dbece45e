// Playing on while the browser can't save, and what's stored once it can.
import test_tabs { BrowserTab, css, wait }
import ./player { move, open_game, open_saved, place_of, play_day }
import ./rules/old_saves { idle_until }

with test_tabs

const warning = "Your changes couldn't be saved on this device."

// Both are at the dawn of day 2 of First Shade, with the water at 630, and storage is full.
fn two_tabs_with_no_room() -> (BrowserTab, BrowserTab) {
  (tab, other) = (open_saved(idle_until(:shade, 2)), open_game())
  for it in [tab, other] { it.click("Fast") }
  tab.set_storage_full(true)
  (tab, other)
}

fn win(tab: BrowserTab) {
  tab.visit("/#plan=wild-umbrella-85")
  tab.click("Plant")
  for (water, salt) in [(1340, 1770), (1780, 1350), (1780, 1350)] {
    move(tab, "Water", water)
    move(tab, "Salt", salt)
    play_day(tab)
  }
}

fn expect_win_and_other_tabs_move(tab: BrowserTab) {
  tab.click("My Skyline")
  expect tab.is_visible("My Skyline, sculpted in 3 days")
  expect tab.texts(css(".record")) == ["3 days"]
  tab.click("First Shade")
  expect tab.is_visible("Start day 2") and place_of(tab, "Water") == 650
}

test "a tab whose save failed saves again once there's room, though another has saved since" {
  set_time_limit(120s)
  (tab, other) = two_tabs_with_no_room()
  tab.click("My Skyline")
  tab.click("Dismiss")
  tab.set_storage_full(false)
  move(other, "Water", 650)
  other.close()
  win(tab)
  expect not tab.is_visible(warning)
  tab.reload()
  expect_win_and_other_tabs_move(tab)
}

test "one save stores what was played and won in every grove while there was no room" {
  set_time_limit(120s)
  (tab, other) = two_tabs_with_no_room()
  win(tab)
  tab.click("The Gateway")
  play_day(tab)
  tab.set_storage_full(false)
  move(other, "Water", 650)
  expect tab.is_visible(warning)
  move(tab, "Water", 620)
  expect not tab.is_visible(warning)
  tab.reload()
  expect tab.attribute("The Gateway", "aria-current") == "true"
  expect tab.is_visible("Start day 2") and place_of(tab, "Water") == 620
  expect_win_and_other_tabs_move(tab)
}

test "each unsaved day warns again, and gives way to another tab's save of that grove" {
  set_time_limit(120s)
  (tab, other) = two_tabs_with_no_room()
  play_day(tab)
  tab.click("Dismiss")
  expect not tab.is_visible(warning)
  play_day(tab)
  expect tab.is_visible(warning)
  tab.set_storage_full(false)
  move(other, "Water", 650)
  expect tab.is_visible("Start day 2") and place_of(tab, "Water") == 650
  play_day(tab)
  for it in [tab, other] {
    expect it.is_visible("Start day 3")
    it.reload()
    expect it.is_visible("Start day 3")
  }
}
