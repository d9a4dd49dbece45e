import test_tabs { BrowserTab, css, wait }
import ./player { open_game, place_of }

with test_tabs

fn scroll(tab: BrowserTab, pixels: F64) {
  tab.scroll_by(css(".window"), pixels, 0.0)
  wait(500ms)
}

fn markers(tab: BrowserTab, edge: Str) -> List<Text> { tab.texts(css(".marker-{edge}")) }

test "on a phone, a marker leads to the salt, and a wide window has none" {
  set_time_limit(120s)
  tab = open_game()
  tab.resize(390, 800)
  scroll(tab, -700.0)
  expect markers(tab, "right") == ["Salt"] and tab.count(css(".marker")) == 1
  tab.click("Show the salt")
  wait(500ms)
  salt = tab.bounding_box("Salt")
  expect salt.x >= 0.0 and salt.x + salt.width <= 390.0 and not tab.is_visible("Show the salt")
  expect place_of(tab, "Salt") == 1800 and place_of(tab, "Water") == 630

  scroll(tab, -700.0)
  tab.resize(1440, 800)
  wait(500ms)
  expect tab.count(css(".marker")) == 0
}

// Each handle is either in view with no marker, or has one that can be seen at the edge it's past.
fn expect_lures_to_be_found(tab: BrowserTab) {
  wait(500ms)
  shown = tab.bounding_box(css(".window"))
  for lure in ["water", "salt"] {
    handle = tab.bounding_box(css("#{lure}"))
    middle = handle.x + handle.width / 2.0 - shown.x
    marker = css(".marker.lure-{lure}")
    is_out_of_view = middle < 0.0 or middle > shown.width
    expect tab.is_visible(marker) == is_out_of_view
    if is_out_of_view {
      box = tab.bounding_box(marker)
      gap = if middle < 0.0 { box.x - shown.x } else { shown.x + shown.width - box.x - box.width }

      // Two markers at one edge are side by side.
      at_edge = tab.bounding_boxes(css(if middle < 0.0 { ".marker-left" } else { ".marker-right" }))
      nearer = at_edge.filter(other => if middle < 0.0 { other.x < box.x } else { other.x > box.x })
      expect at_edge.has(box) and 0.0 <= gap - nearer.sum(other => other.width) <= 10.0

      // It's just under the picture, and so clear of every crown.
      expect 0.0 <= box.y - shown.y - shown.height <= 10.0
      expect tab.bounding_boxes(css(".marker, .lure, .tag, .controls"))
          .count(other => other.overlaps(box))
        == 1
    }
  }
}

test "however a lure or the picture moves, both lures can be found" {
  set_time_limit(5m)
  tab = open_game()
  tab.resize(390, 800)
  tab.click(each("First Shade", "The Gateway", "The Long Skyline", "My Skyline"))
  expect_lures_to_be_found(tab)
  for (lure, key) in [("salt", "end"), ("water", "end"), ("salt", "home"), ("water", "home")] {
    tab.press_in(css("#{lure}"), key)
    expect_lures_to_be_found(tab)
    for pixels in [-700.0, 130.0, 700.0] {
      scroll(tab, pixels)
      expect_lures_to_be_found(tab)
    }
  }

  for button in ["Replant", "Undo", "Show the water", "Replant"] {
    tab.click(button)
    expect_lures_to_be_found(tab)
  }

  for width in [600, 320, 900] {
    tab.resize(width, 800)
    expect_lures_to_be_found(tab)
  }
}
