// What a damaged save costs, and what the page says of it.
import test_tabs { BrowserTab, css, wait }
import ./player { damaged_copy, open_game, open_text, store_save, stored_save }
import ./rules/sample_saves { edited, old_save, save_of_arch_plan }

with test_tabs

fn overgrown_calf() -> Text { edited(:noon, `"growth":1`, `"growth":99`) }

// The grove that's open, and what its main button says.
fn grove_and_button(tab: BrowserTab) -> Text {
  grove = tab.attribute(css(".groves [aria-current=true]"), "aria-label") else panic("no grove")
  "{grove}: {tab.texts(css("#go"))[0]}"
}

// Goes to each of the three groves that were saved.
fn tour(tab: BrowserTab) -> List<Text> {
  ["First Shade", "The Timekeeper", "The Gateway"].map(grove => {
    tab.click(grove)
    grove_and_button(tab)
  })
}

test "a damaged grove costs no other grove, and no record" {
  set_time_limit(120s)
  tab = open_text(overgrown_calf())
  expect grove_and_button(tab) == "The Gateway: Start day 3"
    and tab.texts(css(".record")) == ["3 days"]
  expect tour(tab)
    == ["First Shade: Start day 4", "The Timekeeper: Start day 1", "The Gateway: Start day 3"]
}

const cut_short = `{"games": 7`

test "the damaged text is still in the browser after later saves" {
  set_time_limit(120s)
  text = if each(true, false) { overgrown_calf() } else { cut_short }
  tab = open_text(text)
  tab.click(each("Dismiss", "Replant"))
  _ = tour(tab)
  expect stored_save(tab) != text and damaged_copy(tab) == text
}

test "a damaged text is kept even by a tab that hadn't heard of it until it saved" {
  set_time_limit(120s)
  tab = open_text(old_save())
  store_save(tab, overgrown_calf(), is_heard: false)
  tab.click("Replant")
  expect tab.is_visible(noon_notice) and damaged_copy(tab) == overgrown_calf()
}

const noon_notice = "The Timekeeper had to start again at day 1, because its save was damaged."

fn has_notice(tab: BrowserTab) -> Bool { tab.count(css(".toast")) > 0 }

test "the damaged grove is named until that's dismissed, and not afterward" {
  set_time_limit(120s)
  tab = open_text(overgrown_calf())
  wait(15s)
  expect tab.is_visible(noon_notice)
  if each(true, false) { _ = tour(tab) }
  tab.reload()
  expect tab.is_visible(noon_notice) and tab.count(css(".toast")) == 1

  tab.click(each("Dismiss", "OK"))
  expect not has_notice(tab)
  tab.reload()
  expect not has_notice(tab)
  expect grove_and_button(tab) == "The Gateway: Start day 3"
    and tab.texts(css(".record")) == ["3 days"]
  expect tour(tab)[..2] == ["First Shade: Start day 4", "The Timekeeper: Start day 1"]
}

test "two damaged groves are both named" {
  tab = open_text(overgrown_calf().replace(`"day":4`, `"day":four`))
  expect tab.is_visible(
    "First Shade and The Timekeeper had to start again at day 1, because their saves were damaged."
  )
  expect grove_and_button(tab) == "The Gateway: Start day 3"
    and tab.texts(css(".record")) == ["3 days"]
}

test "a first visit has no notice, and a save that's cut short has one until it's dismissed" {
  first = open_game()
  expect not has_notice(first)
  first.close()
  tab = open_text(cut_short)
  expect grove_and_button(tab) == "First Shade: Start day 1"
  expect tab.is_visible("Your save couldn't be read, so every grove and record had to start again.")
  tab.click("Dismiss")
  tab.reload()
  expect not has_notice(tab)
}

test "tabs that are open hear of damage, and one dismisses it for both without ending a day" {
  set_time_limit(120s)
  tab = open_text(old_save())
  other = open_game()
  store_save(tab, edited(:gateway, `"growth":2`, `"growth":99`))
  for each_tab in [tab, other] {
    expect has_notice(each_tab) and grove_and_button(each_tab) == "The Gateway: Start day 1"
  }

  tab.click("Start day 1")
  (if each(true, false) { tab } else { other }).click("Dismiss")
  wait(1s)
  expect not has_notice(tab) and not has_notice(other) and tab.is_visible("Pause")
}

test "a lure where no player could put it is damage, and one at the very edge isn't" {
  set_time_limit(120s)
  (water, is_damaged) = each((9990, true), (119, true), (120, false), (2780, false))
  tab = open_text(edited(:gateway, `"water":600`, "\"water\":{water}"))
  expect grove_and_button(tab) == "The Gateway: Start day {if is_damaged { 1 } else { 3 }}"
  expect has_notice(tab) == is_damaged and tab.texts(css(".record")) == ["3 days"]
  expect tab.is_visible("The Gateway had to start again at day 1, because its save was damaged.")
    == is_damaged
  tab.click("The Timekeeper")
  expect tab.is_visible("Start day 2")
}

test "a damaged My Skyline keeps its plan if it can, and is the only grove that's named" {
  set_time_limit(120s)
  (was, now, marks, record) = each<(Text, Text, List<Text>, Text)>(
    (`"growth":1`, `"growth":99`, ["0/90%"], "9 days"),
    (`"mark":90}},"grove"`, `"mark":91}},"grove"`, List.filled(3, "0/75%"), "17 days"),
  )

  // The damage is met either as the page opens, or by a tab that's open already.
  tab = open_text(save_of_arch_plan())
  expect grove_and_button(tab) == "My Skyline: Start day 2"
  store_save(tab, save_of_arch_plan().replace(was, now))
  if each(true, false) { tab.reload() }

  expect grove_and_button(tab) == "My Skyline: Start day 1" and tab.texts(css(".likeness")) == marks
  expect tab.is_visible("My Skyline had to start again at day 1, because its save was damaged.")
  expect tab.texts(css(".record")) == [record]
  tab.click("The Gateway")
  expect grove_and_button(tab) == "The Gateway: Start day 3"
  tab.click("My Skyline")
  expect tab.texts(css(".likeness")) == marks
}
