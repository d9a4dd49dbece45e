import test_tabs { BrowserTab, css }
import ./player { open_text }
import ./rules/old_saves { edited }

with test_tabs

fn overgrown_calf() -> Text { edited(:noon, `"growth":1`, `"growth":99`) }

// The grove that's open, and what its main button says.
fn standing(tab: BrowserTab) -> Text {
  grove = tab.attribute(css(".groves [aria-current=true]"), "aria-label") else panic("no grove")
  "{grove}: {tab.texts(css("#go"))[0]}"
}

// Goes to each of the three groves that were saved.
fn tour(tab: BrowserTab) -> List<Text> {
  ["First Shade", "The Timekeeper", "The Gateway"].map(grove => {
    tab.click(grove)
    standing(tab)
  })
}

test "a damaged grove costs no other grove, and no record" {
  set_time_limit(120s)
  tab = open_text(overgrown_calf())
  expect standing(tab) == "The Gateway: Start day 3" and tab.texts(css(".record")) == ["3 days"]
  expect tour(tab)
    == ["First Shade: Start day 4", "The Timekeeper: Start day 1", "The Gateway: Start day 3"]
}

const cut_short = `{"games": 7`

test "the damaged text is still in the browser after later saves" {
  set_time_limit(120s)
  text = if each(true, false) { overgrown_calf() } else { cut_short }
  tab = open_text(text)
  _ = tour(tab)
  expect tab.stored(:local, "topiary") != text and tab.stored(:local, "topiary.unread") == text
}
