import test_tabs { becomes_true }
import ./player { open_game }

with test_tabs

test "a postcard is a PNG that's named for the grove and the day" {
  tab = open_game()
  tab.click("The Gateway")
  tab.click("Postcard")
  expect becomes_true(5s, () => tab.downloads().size == 1)
  card = tab.downloads()[0]
  expect card.name == "The Gateway, day 1.png"

  // A PNG's header gives its width and height, and a blank one would be far smaller than this.
  expect card.body.be32(16) == 1872 and card.body.be32(20) == 870
  expect card.body.size > 200_000
}

test "My Skyline's postcard is of the plan that's planted" {
  set_time_limit(120s)
  tab = open_game()
  for count, row in ["wild-umbrella", "umbrella-wild", "wild-umbrella"] {
    tab.visit("/#plan={row}-75")
    for button in ["Plant", "Postcard"] { tab.click(button) }
    expect becomes_true(5s, () => tab.downloads().size == count + 1)
  }

  cards = tab.downloads()
  expect cards.all(card => card.name == "My Skyline, day 1.png")
  expect cards[0].body != cards[1].body and cards[0].body == cards[2].body
}

test "a postcard is the same whatever the guides and the window are" {
  set_time_limit(120s)
  tab = open_game()
  tab.click("Postcard")
  expect becomes_true(5s, () => tab.downloads().size == 1)
  tab.click("Guides")
  tab.resize(390, 760)
  tab.click("Postcard")
  expect becomes_true(5s, () => tab.downloads().size == 2)
  expect tab.downloads()[0].body == tab.downloads()[1].body
}
