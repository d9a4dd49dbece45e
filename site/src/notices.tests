import test_tabs { BrowserTab, css }
import ./player { move, open_text, place_of }
import ./rules/sample_saves { edited }

with test_tabs

const damage = "The Timekeeper had to start again at day 1, because its save was damaged."
const failed_save = "Your changes couldn't be saved on this device."

const bad_link =
  "That link is cut short, or holds no plan that can be planted. Nothing has changed."

// The newest is first, and each is followed by the words on its buttons.
fn expect_notices(tab: BrowserTab, expected: [Text]) {
  shown = tab.texts(css(".toast"))
  expect shown.size == expected.size
  for place, notice in expected { expect shown[place].starts_with(notice) }
}

test "all three notices can show at once, and each goes only for its own reason" {
  set_time_limit(120s)
  tab = open_text(edited(:noon, `"growth":1`, `"growth":99`))
  tab.set_storage_full(true)
  move(tab, "Water", 620)
  tab.visit("/#plan=arch-75")
  expect_notices(tab, [bad_link, failed_save, damage])

  tab.set_storage_full(false)
  move(tab, "Water", 640)
  expect_notices(tab, [bad_link, damage])
  tab.reload()
  expect_notices(tab, [damage, bad_link])
  expect place_of(tab, "Water") == 640
}
