import test_tabs { BrowserTab, css, wait }
import ./player { open_game, place_of }

with test_tabs

fn scroll(tab: BrowserTab, pixels: F64) {
  tab.scroll_by(css(".window"), pixels, 0.0)
  wait(500ms)
}

fn markers(tab: BrowserTab, edge: Str) -> List<Text> { tab.texts(css(".marker-{edge}")) }

test "on a phone, a marker leads to the salt, and a wide window has none" {
  set_time_limit(120s)
  tab = open_game()
  tab.resize(390, 800)
  scroll(tab, -700.0)
  expect markers(tab, "right") == ["Salt"] and tab.count(css(".marker")) == 1
  tab.click("Show the salt")
  wait(500ms)
  salt = tab.bounding_box("Salt")
  expect salt.x >= 0.0 and salt.x + salt.width <= 390.0 and not tab.is_visible("Show the salt")
  expect place_of(tab, "Salt") == 1800 and place_of(tab, "Water") == 630

  scroll(tab, -700.0)
  tab.resize(1440, 800)
  wait(500ms)
  expect tab.count(css(".marker")) == 0
}
