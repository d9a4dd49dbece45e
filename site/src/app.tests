import test_tabs { becomes_true, css }
import ./player { open_game, place_of, work }

with test_tabs

test "README.md's example wins First Shade, and the page says what it says" {
  set_time_limit(120s)
  tab = open_game()
  expect tab.is_visible("Start day 1") and tab.texts(css(".likeness")) == ["0/90%"]
  expect work(tab) == ["82 twigs to clear, 0 gaps"]
  for (keys, outcome, likeness) in [
    ("f w shift+right shift+right s shift+left shift+left p", "Start day 2", "36/90%"),
    ("w shift+right p", "Start day 3", "71/90%"),
    ("p", "First Shade, sculpted in 3 days", "90/90%"),
  ] {
    for key in keys.split(' ') { tab.press(key) }
    expect becomes_true(15s, () => tab.is_visible(outcome))
    expect tab.texts(css(".likeness")) == [likeness]
  }
}

test "the game can be played by the keys alone" {
  tab = open_game()
  for key in ["s", "left", "w", "right", "f", "g", "p"] { tab.press(key) }
  expect place_of(tab, "Salt") == 1780 and place_of(tab, "Water") == 650
  expect tab.texts(css(".controls [aria-pressed=true]")) == ["Fast"]
  expect tab.is_visible("Pause")
  tab.press("u")
  expect tab.is_visible("Start day 1")
}

test "the giraffes go on eating with the sound on" {
  set_time_limit(120s)
  tab = open_game()
  tab.click("Sound")
  expect tab.attribute("Sound", "aria-pressed") == "true"
  tab.click("Fast")
  tab.click("Start day 1")
  expect becomes_true(3s, () => tab.count(css(".eaten")) > 5)
}

test "clicking about at random breaks nothing" {
  set_time_limit(120s)
  tab = open_game()
  tab.run_random_steps(40)
  expect tab.count(css(".giraffe")) == 3
}
