import test_tabs { BrowserTab, css }
import ./player { link_refusal, move, open_text, place_of, save_warning }
import ./rules/sample_saves { edited }

with test_tabs

const damage = "The Timekeeper had to start again at day 1, because its save was damaged."

// The newest is first, and each is followed by the words on its buttons.
fn expect_notices(tab: BrowserTab, expected: [Text]) {
  shown = tab.texts(css(".toast"))
  expect shown.size == expected.size
  for place, notice in expected { expect shown[place].starts_with(notice) }
}

test "all three notices can show at once, and each goes only for its own reason" {
  set_time_limit(120s)
  tab = open_text(edited(:noon, `"growth":1`, `"growth":99`))
  tab.set_storage_full(true)
  move(tab, "Water", 620)
  tab.visit("/#plan=arch-75")
  expect_notices(tab, [link_refusal, save_warning, damage])

  tab.set_storage_full(false)
  move(tab, "Water", 640)
  expect_notices(tab, [link_refusal, damage])
  tab.reload()
  expect_notices(tab, [damage, link_refusal])
  expect place_of(tab, "Water") == 640
}
