import test_tabs { BrowserTab, css, open_tab }
import ./player { enter_row, kinds, link_refusal, open_game, open_text, saved_skyline, stored_save }
import ./rules/plans { first_plan }
import ./rules/sample_games { idle_until }
import ./rules/sample_saves { save_of }

with test_tabs

const address = "/#plan=own.40.40.40.40.40-wild-own.180.180.180.180.180-own.0.0.0.300.300-60"

// The Gateway is open at day 3, and My Skyline is at day 2 of the first plan.
fn open_receiver() -> BrowserTab {
  open_text(save_of([idle_until(:planned(first_plan), 2), idle_until(:gateway, 3)]))
}

test "a shared plan is offered once, and planted with the sender's twigs" {
  set_time_limit(120s)
  sender = open_tab("/?from=a-friend", browser: "sender")
  sender.set_frame_rate(4)
  for button in ["My Skyline", "Plan"] { sender.click(button) }
  enter_row(sender, [:own([40; 5]), :wild, :own([180; 5]), :own([0, 0, 0, 300, 300])])
  sender.type("Mark", "60")
  sender.click("Share")
  link = sender.value("Link to this plan")
  expect sender.copied() == link and sender.is_visible("This link is copied.")
  expect link.starts_with("http") and link.ends_with(address)
  sender.click("Plant")
  sent = saved_skyline(sender)
  sender.close()

  tab = open_receiver()
  save = stored_save(tab)
  tab.visit(address)
  expect kinds(tab) == ["own", "wild", "own", "own"] and tab.value("Mark") == "60"
  expect tab.texts(css(".to-clear")) == [66, 8, 44].map(twigs => "{twigs} twigs to clear")
  tab.click("Cancel")
  tab.reload()
  expect tab.count(css("dialog")) == 0 and tab.is_visible("Start day 3")
  expect stored_save(tab) == save

  tab.visit(address)
  tab.click("Plant")
  expect saved_skyline(tab) == sent and tab.is_visible("Start day 1") and tab.address() == "/"
  tab.click("Undo")
  expect tab.is_visible("Start day 2") and saved_skyline(tab) == idle_until(:planned(first_plan), 2)
  tab.reload()
  expect tab.count(css("dialog")) == 0
  tab.click("The Gateway")
  expect tab.is_visible("Start day 3")
}

test "a link that's cut short, or holds no allowed plan, says so and changes nothing" {
  set_time_limit(120s)
  tab = open_receiver()
  save = stored_save(tab)
  tab.visit(each(address[..address.size - 1], "/#pl", "/#plan=arch-75", "/#plan=%E0%A4%"))
  expect tab.is_visible(link_refusal) and tab.count(css("dialog")) == 0
  expect tab.is_visible("Start day 3") and stored_save(tab) == save
  if each(true, false) { tab.visit(address) } else { tab.click("OK") }
  expect not tab.is_visible(link_refusal)
  tab.reload()
  expect not tab.is_visible(link_refusal)
}

test "a page that's first opened by a link offers its plan, or refuses it, and saves nothing" {
  is_whole = each(true, false)
  tab = open_tab(if is_whole { address } else { address[..address.size - 1] })
  expect tab.is_visible("Plant") == is_whole and tab.is_visible(link_refusal) != is_whole
  expect stored_save(tab) is none
}

test "a link to the plan that's already planted goes to its game" {
  set_time_limit(120s)
  tab = open_receiver()
  tab.visit("/#plan=umbrella-wild-arch-wild-hourglass-75")
  tab.click("Plant")
  expect tab.is_visible("Start day 2") and tab.count(css(".plot")) == 3
}

test "a link to the planted row at another mark can keep its trees, from another grove" {
  set_time_limit(120s)
  tab = open_receiver()
  tab.visit("/#plan=wild-arch-60")
  expect tab.is_visible("Plant") and not tab.is_visible("Keep my trees")
  tab.visit("/#plan=umbrella-wild-arch-wild-hourglass-60")
  tab.click("Keep my trees")
  expect tab.attribute("My Skyline", "aria-current") == "true" and tab.is_visible("Start day 2")
  expect tab.texts(css(".likeness")).map(text => text.ends_with("/60%")) == [true, true, true]
  expect saved_skyline(tab) == idle_until(:planned(Plan { ..first_plan, mark: 60 }), 2)
  if each(true, false) {
    tab.click("Undo")
    expect saved_skyline(tab) == idle_until(:planned(first_plan), 2) and tab.is_disabled("Undo")
  }

  tab.reload()
  expect tab.count(css("dialog")) == 0 and tab.is_visible("Start day 2")
  tab.click("The Gateway")
  expect tab.is_visible("Start day 3")
}

test "a link is shown only until the plan is edited" {
  tab = open_game()
  for button in ["My Skyline", "Plan", "Share"] { tab.click(button) }
  expect tab.value("Link to this plan").ends_with("/#plan=umbrella-wild-arch-wild-hourglass-75")
  tab.type("Mark", "80")
  expect not tab.is_visible("Link to this plan")
}
