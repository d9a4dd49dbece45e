import test_tabs { BrowserTab, becomes_true, css, wait }
import ./player {
  after_one_day, move, open_game, open_saved, open_text, place_of, play_day, store_save, work,
}
import ./rules/sample_games { idle_until }
import ./rules/sample_saves { old_save }

with test_tabs

test "a day waits to be started, can be paused, and ends at the next dawn" {
  set_time_limit(120s)
  tab = open_game()
  wait(2s)
  expect tab.texts(css(".count")) == ["0/16", "0/12", "0/8"]
  tab.click("Start day 1")
  wait(3s)
  tab.click("Pause")
  wait(1s)
  meals = tab.texts(css(".count"))
  wait(6s)
  expect tab.texts(css(".count")) == meals
  tab.click("Resume")
  tab.click("Fast")
  expect becomes_true(10s, () => tab.is_visible("Start day 2"))
  expect tab.texts(css(".tag")) == ["Juma & Toto", "Amara"]
}

test "Undo takes back a day, even a paused one, and a replanting" {
  set_time_limit(120s)
  tab = after_one_day()
  tab.click("Start day 2")
  wait(2s)
  tab.click("Pause")
  tab.click("Undo")
  expect tab.is_visible("Start day 2") and work(tab) == ["62 twigs to clear, 0 gaps"]
  tab.click("Replant")
  expect tab.is_visible("Start day 1") and place_of(tab, "Water") == 630
  tab.click("Undo")
  expect tab.is_visible("Start day 2")
  tab.click("Undo")
  expect work(tab) == ["82 twigs to clear, 0 gaps"] and place_of(tab, "Water") == 990
  expect tab.is_disabled("Undo")
  tab.click("Start day 1")
  expect tab.is_visible("Pause")
}

test "one Undo brings a grove back, however many times Replant was pressed" {
  set_time_limit(120s)
  tab = open_saved(idle_until(:shade, 2))
  for _ in 0..each(2, days_to_undo + 1) { tab.click("Replant") }
  tab.click("Undo")
  expect tab.is_visible("Start day 2")
}

fn outward_state(tab: BrowserTab) -> (List<Text>, Int) {
  (tab.texts(css("#go")), place_of(tab, "Water"))
}

test "whatever was pressed, each Undo takes something back, and the last restores the grove" {
  set_time_limit(10m)
  tab = open_saved(idle_until(:shade, 2))
  first = outward_state(tab)
  for _ in 0..3 {
    match each("Replant", "p", "left") {
      "Replant" => tab.click("Replant")
      key => tab.press_in("Water", key)
    }
  }

  while tab.is_enabled("Undo") {
    before = outward_state(tab)
    tab.click("Undo")
    expect outward_state(tab) != before
  }

  expect outward_state(tab).0 == first.0
}

test "a reload or a visit to another grove comes back to the last dawn" {
  set_time_limit(120s)
  tab = after_one_day()
  tab.click("Start day 2")
  wait(2s)
  tab.click("The Long Skyline")
  expect tab.texts(css(".plot h2")) == ["Umbrella", "Arch", "Hourglass"]
  expect tab.is_visible("Start day 1") and tab.is_disabled("Undo")
  tab.reload()
  expect tab.count(css(".plot")) == 3
  tab.click("First Shade")
  expect tab.is_visible("Start day 2") and work(tab) == ["62 twigs to clear, 0 gaps"]
}

type Leaving = reload | visit | replant

fn leave_and_return(tab: BrowserTab, way: Leaving) {
  match way {
    :reload => tab.reload()
    :visit => for button in ["The Gateway", "First Shade"] { tab.click(button) }
    :replant => for button in ["Replant", "Undo"] { tab.click(button) }
  }
}

test "a day that has been played to its end isn't lost by leaving in the night" {
  set_time_limit(120s)
  tab = open_game()
  tab.click("Fast")
  move(tab, "Water", 990)
  tab.click("Start day 1")
  expect becomes_true(15s, () => tab.texts(css(".doing")) == List.filled(3, "Digesting"))
  leave_and_return(tab, each(Leaving.all))
  expect tab.is_visible("Start day 2") and work(tab) == ["62 twigs to clear, 0 gaps"]
}

test "a lure that's moved at dawn is still there on coming back" {
  set_time_limit(120s)
  tab = open_game()
  move(tab, "Water", 990)
  leave_and_return(tab, each(Leaving.all))
  expect place_of(tab, "Water") == 990
}

test "a damaged save starts a new game" {
  tab = open_game()
  store_save(tab, `{"games": 7`)
  tab.reload()
  expect tab.is_visible("Start day 1")
}

test "two tabs in different groves keep each other's progress" {
  set_time_limit(120s)
  other = open_game()
  other.click("The Gateway")
  other.hide()
  tab = open_game()
  tab.click("First Shade")
  tab.click("Fast")
  play_day(tab)
  other.show()
  other.click("Replant")
  other.click("First Shade")
  expect other.is_visible("Start day 2")
}

test "a tab that was left open doesn't undo the days that another has played" {
  set_time_limit(120s)
  forgotten = open_game()
  forgotten.hide()
  after_one_day().close()
  forgotten.show()
  forgotten.click("The Gateway")
  forgotten.click("First Shade")
  expect forgotten.is_visible("Start day 2") and work(forgotten) == ["62 twigs to clear, 0 gaps"]
}

test "a tab takes up what another has played, whatever it was doing, and can't undo it" {
  set_time_limit(120s)
  behind = open_game()
  for button in each<List<Text>>([], ["Start day 1"], ["Start day 1", "Pause"]) {
    behind.click(button)
  }

  behind.hide()
  after_one_day().close()
  behind.show()
  wait(1s)
  expect behind.is_visible("Start day 2") and work(behind) == ["62 twigs to clear, 0 gaps"]
  expect behind.is_disabled("Undo")
  behind.click("Start day 2")
  expect behind.is_visible("Pause")
}

test "a day goes on, and can be undone, while another tab looks in and plays elsewhere" {
  set_time_limit(120s)
  tab = open_game()
  tab.click("Start day 1")
  other = open_game()
  other.click("The Gateway")
  other.click("Start day 1")
  other.click("First Shade")
  wait(1s)
  expect tab.is_visible("Pause") and tab.is_enabled("Undo")
}

test "two tabs that play one day at once both end it with the grove that finished first" {
  set_time_limit(120s)
  (slow, quick) = (open_game(), open_game())
  slow.click("Start day 1")
  quick.click("Fast")
  quick.click("Start day 1")
  move(quick, "Water", 990)
  expect becomes_true(15s, () => quick.is_visible("Start day 2"))
  expect slow.is_visible("Start day 2") and place_of(slow, "Water") == 990
  expect work(slow) == work(quick) and work(slow) != ["82 twigs to clear, 0 gaps"]
}

test "when the browser can't save, the player is told, and the days still add up" {
  set_time_limit(120s)
  tab = after_one_day()
  tab.set_storage_full(true)
  play_day(tab)
  expect tab.is_visible("Your changes couldn't be saved on this device.")
  tab.click("The Gateway")
  tab.click("First Shade")
  expect tab.is_visible("Start day 3")
}

test "a save from before My Skyline opens as it was, and My Skyline starts with the first plan" {
  set_time_limit(120s)
  tab = open_text(old_save())
  expect tab.is_visible("Start day 3") and tab.texts(css(".plot h2")) == ["Arch"]
  expect tab.texts(css(".record")) == ["3 days"] and tab.count(css(".toast")) == 0
  tab.click("My Skyline")
  expect tab.is_visible("Start day 1")
    and place_of(tab, "Water") == 1340
    and place_of(tab, "Salt") == 2890
  expect work(tab) == [82, 64, 22].map(twigs => "{twigs} twigs to clear, 0 gaps")
}
