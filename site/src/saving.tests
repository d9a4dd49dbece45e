// What's there on coming back, and in another tab.
import test_tabs { BrowserTab, becomes_true, css, wait }
import ./player { after_one_day, move, open_game, open_text, place_of, play_day, work }
import ./rules/sample_saves { old_save }

with test_tabs

test "a reload or a visit to another grove comes back to the last dawn" {
  set_time_limit(120s)
  tab = after_one_day()
  tab.click("Start day 2")
  wait(2s)
  tab.click("The Long Skyline")
  expect tab.texts(css(".plot h2")) == ["Umbrella", "Arch", "Hourglass"]
  expect tab.is_visible("Start day 1") and tab.is_disabled("Undo")
  tab.reload()
  expect tab.count(css(".plot")) == 3
  tab.click("First Shade")
  expect tab.is_visible("Start day 2") and work(tab) == ["62 twigs to clear, 0 gaps"]
}

type Leaving = reload | visit | replant

fn leave_and_return(tab: BrowserTab, way: Leaving) {
  match way {
    :reload => tab.reload()
    :visit => for button in ["The Gateway", "First Shade"] { tab.click(button) }
    :replant => for button in ["Replant", "Undo"] { tab.click(button) }
  }
}

test "a day that has been played to its end isn't lost by leaving in the night" {
  set_time_limit(120s)
  tab = open_game()
  tab.click("Fast")
  move(tab, "Water", 990)
  tab.click("Start day 1")
  expect becomes_true(15s, () => tab.texts(css(".doing")) == List.filled(3, "Digesting"))
  leave_and_return(tab, each(Leaving.all))
  expect tab.is_visible("Start day 2") and work(tab) == ["62 twigs to clear, 0 gaps"]
}

test "a lure that's moved at dawn is still there on coming back" {
  set_time_limit(120s)
  tab = open_game()
  move(tab, "Water", 990)
  leave_and_return(tab, each(Leaving.all))
  expect place_of(tab, "Water") == 990
}

test "a save from before My Skyline opens as it was, and My Skyline starts with the first plan" {
  set_time_limit(120s)
  tab = open_text(old_save())
  expect tab.is_visible("Start day 3") and tab.texts(css(".plot h2")) == ["Arch"]
  expect tab.texts(css(".record")) == ["3 days"] and tab.count(css(".toast")) == 0
  tab.click("My Skyline")
  expect tab.is_visible("Start day 1")
    and place_of(tab, "Water") == 1340
    and place_of(tab, "Salt") == 2890
  expect work(tab) == [82, 64, 22].map(twigs => "{twigs} twigs to clear, 0 gaps")
}

test "two tabs in different groves keep each other's progress" {
  set_time_limit(120s)
  other = open_game()
  other.click("The Gateway")
  other.hide()
  tab = open_game()
  tab.click("First Shade")
  tab.click("Fast")
  play_day(tab)
  other.show()
  other.click("Replant")
  other.click("First Shade")
  expect other.is_visible("Start day 2")
}

test "a tab that was left open doesn't undo the days that another has played" {
  set_time_limit(120s)
  forgotten = open_game()
  forgotten.hide()
  after_one_day().close()
  forgotten.show()
  forgotten.click("The Gateway")
  forgotten.click("First Shade")
  expect forgotten.is_visible("Start day 2") and work(forgotten) == ["62 twigs to clear, 0 gaps"]
}

test "a tab takes up what another has played, whatever it was doing, and can't undo it" {
  set_time_limit(120s)
  behind = open_game()
  for button in each<List<Text>>([], ["Start day 1"], ["Start day 1", "Pause"]) {
    behind.click(button)
  }

  behind.hide()
  after_one_day().close()
  behind.show()
  wait(1s)
  expect behind.is_visible("Start day 2") and work(behind) == ["62 twigs to clear, 0 gaps"]
  expect behind.is_disabled("Undo")
  behind.click("Start day 2")
  expect behind.is_visible("Pause")
}

test "a day goes on, and can be undone, while another tab looks in and plays elsewhere" {
  set_time_limit(120s)
  tab = open_game()
  tab.click("Start day 1")
  other = open_game()
  other.click("The Gateway")
  other.click("Start day 1")
  other.click("First Shade")
  wait(1s)
  expect tab.is_visible("Pause") and tab.is_enabled("Undo")
}

test "two tabs that play one day at once both end it with the grove that finished first" {
  set_time_limit(120s)
  (slow, quick) = (open_game(), open_game())
  slow.click("Start day 1")
  quick.click("Fast")
  quick.click("Start day 1")
  move(quick, "Water", 990)
  expect becomes_true(15s, () => quick.is_visible("Start day 2"))
  expect slow.is_visible("Start day 2") and place_of(slow, "Water") == 990
  expect work(slow) == work(quick) and work(slow) != ["82 twigs to clear, 0 gaps"]
}
