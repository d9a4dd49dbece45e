import json
import test_tabs { BrowserTab, TestColor, becomes_true, css, open_tab, wait }
import ./player { color_in_grove, is_leaf, move, open_game, open_text, place_of, point_at_ground }
import ./rules/plans { first_plan }

with test_tabs

test "the three trees are painted where they stand, with sky between them" {
  tab = open_game()
  tab.click("Guides")
  wait(600ms)
  expect [430, 815, 1200, 1585, 1970].map(x => is_leaf(color_in_grove(tab, x, 470)))
    == [true, false, true, false, true]
}

test "a lure follows a drag, stops at the grove's edge, and stays where it's dropped" {
  tab = open_tab("/")
  point_at_ground(tab, 640)
  tab.pointer_down()
  point_at_ground(tab, 1010)
  expect (place_of(tab, "Water") - 1000).abs() <= 2
  point_at_ground(tab, 5)
  tab.pointer_up()
  point_at_ground(tab, 130)
  point_at_ground(tab, 900)
  expect place_of(tab, "Water") == 120 and place_of(tab, "Salt") == 1800
}

test "the arrow keys move a lure, and the trough is painted there" {
  tab = open_tab("/")
  tab.press_in("Water", "shift+right")
  tab.press_in("Water", "left")
  expect place_of(tab, "Water") == 810
  wait(600ms)
  water = color_in_grove(tab, 810 + 40, 10)
  expect water.b > water.r + 100
}

test "a day waits to be started, can be paused, and ends at the next dawn" {
  set_time_limit(120s)
  tab = open_game()
  wait(2s)
  expect tab.texts(css(".count")) == ["0/16", "0/12", "0/8"]
  tab.click("Start day 1")
  wait(3s)
  tab.click("Pause")
  wait(1s)
  meals = tab.texts(css(".count"))
  wait(6s)
  expect tab.texts(css(".count")) == meals
  tab.click("Resume")
  tab.click("Fast")
  expect becomes_true(10s, () => tab.is_visible("Start day 2"))
  expect tab.texts(css(".tag")) == ["Juma & Toto", "Amara"]
}

test "a giraffe's reach is shaded on the side of its lure that faces the tree" {
  tab = open_game()
  wait(1s)

  // Juma's salt is at 1800, left of a trunk at 1970. He reaches 585 high and 330 past the salt.
  places = [(1760, 540), (2100, 340), (1690, 540), (2160, 340), (1790, 330), (1900, 610)]
  shaded = places.map(((x, y)) => color_in_grove(tab, x, y))
  tab.click("Guides")
  wait(1s)
  plain = places.map(((x, y)) => color_in_grove(tab, x, y))
  expect List.filled_by(6, i => (shaded[i].b - plain[i].b).abs() > 8)
    == [true, true, false, false, false, false]
}

test "the cards show each meal, each reach and the umbrella's likeness" {
  set_time_limit(120s)
  tab = open_game()
  expect tab.texts(css(".reach")) == ["tall, to 5.85 m", "middling, to 4.55 m", "calf, to 2.46 m"]
  expect tab.texts(css(".likeness")) == ["0/90%"]

  // The nine rows below the canopy have 8 + 9 + 8 + 9 + 10 + 9 + 10 + 9 + 10 twigs.
  expect tab.texts(css(".work")) == ["82 twigs to clear, 0 gaps"]

  // Amara and Toto eat 12 + 8 twigs below the canopy, while Juma stays by a wild tree.
  move(tab, "Water", 990)
  tab.click("Fast")
  tab.click("Start day 1")
  expect becomes_true(10s, () => tab.texts(css(".doing")) == ["Full", "Full", "Full"])
  expect tab.texts(css(".count")) == ["16/16", "12/12", "8/8"] and tab.count(css(".eaten")) == 36
  expect tab.texts(css(".work")) == ["62 twigs to clear, 0 gaps"]
  expect tab.texts(css(".likeness")) == ["24/90%"]
  expect becomes_true(10s, () => tab.is_visible("Start day 2"))
  expect tab.texts(css(".reach"))[2] == "calf, to 2.53 m"
}

test "opening the field guide pauses a day, but doesn't hold up one that hasn't begun" {
  tab = open_game()
  tab.click("How to play")
  expect tab.count(css(".specimens li")) == 6
  tab.press("p")
  tab.press("escape")
  tab.click("Start day 1")
  expect tab.is_visible("Pause")
  tab.click("How to play")
  tab.click("Back to the grove")
  expect tab.is_visible("Resume") and tab.count(css("dialog")) == 0
}

test "the game can be played by the keys alone" {
  tab = open_game()
  for key in ["s", "left", "w", "right", "f", "g", "p"] { tab.press(key) }
  expect place_of(tab, "Salt") == 1780 and place_of(tab, "Water") == 650
  expect tab.texts(css(".controls [aria-pressed=true]")) == ["Fast"]
  expect tab.is_visible("Pause")
  tab.press("u")
  expect tab.is_visible("Start day 1")
}

test "on a phone the page fits, and a finger drags a lure" {
  tab = open_game()
  tab.resize(390, 800)
  tab.click("The Long Skyline")
  expect not tab.overflows_horizontally(css("html"))
  tab.click("First Shade")
  tab.finger_down("Water", 38.0, 30.0)
  tab.finger_move("Water", 38.0 + 66.0, 30.0)
  tab.finger_up()

  // The picture is 660 pixels wide here, so that was a tenth of the grove.
  expect (place_of(tab, "Water") - 870).abs() <= 3
}

test "a postcard is a PNG that's named for the grove and the day" {
  tab = open_game()
  tab.click("The Gateway")
  tab.click("Postcard")
  expect becomes_true(5s, () => tab.downloads().size == 1)
  card = tab.downloads()[0]
  expect card.name == "The Gateway, day 1.png"

  // A PNG's header gives its width and height, and a blank one would be far smaller than this.
  expect card.body.be32(16) == 1872 and card.body.be32(20) == 870
  expect card.body.size > 200_000
}

test "the giraffes go on eating with the sound on" {
  set_time_limit(120s)
  tab = open_game()
  tab.click("Sound")
  expect tab.attribute("Sound", "aria-pressed") == "true"
  tab.click("Fast")
  tab.click("Start day 1")
  expect becomes_true(3s, () => tab.count(css(".eaten")) > 5)
}

test "nothing spills out of the six cards of the last grove" {
  tab = open_game()
  tab.click("The Long Skyline")
  for width in [1366, 1100, 390] {
    tab.resize(width, 768)
    for card in [".giraffe-tall", ".giraffe-middling", ".plot:first-child", ".plot:last-child"] {
      expect not tab.overflows_horizontally(css(card))
    }
  }
}

test "clicking about at random breaks nothing" {
  set_time_limit(120s)
  tab = open_game()
  tab.run_random_steps(40)
  expect tab.count(css(".giraffe")) == 3
}

// The colors of a square of pixels in the middle of one of the field guide's pictures.
fn specimen_colors(tab: BrowserTab, number: Int) -> List<TestColor> {
  picture = css(".specimens li:nth-child({number}) canvas")
  List.filled_by(49, i => tab.color_at(picture, F64(23 + i % 7 * 3), F64(19 + i / 7 * 3)))
}

test "bitter leaves are painted red, and only thorny ones have white spikes" {
  set_time_limit(120s)
  tab = open_game()
  tab.click("How to play")
  pictures = [1, 2, 3].map(number => specimen_colors(tab, number))
  expect pictures.map(colors => colors.count(color => color.r > color.g + 80) > 5)
    == [false, true, false]
  expect pictures.map(colors => colors.any(color => color.b > 200)) == [false, false, true]
}

test "on a phone every grove's name is shown whole, with its record" {
  set_time_limit(120s)
  records = `["shade",3],["gateway",12],["noon",3],["skyline",17],[{"planned":`
    + json.encode(first_plan)
    + `},17]`
  tab = open_text(`{"last_site":"my_skyline","records":[` + records + "]}")
  expect tab.count(css(".record")) == 5
  for width in [320, 390, 700] {
    tab.resize(width, 800)
    expect tab.bounding_boxes(css(".groves button"))
      .all(box => box.x >= 0.0 and box.x + box.width <= F64(width))
    expect not tab.overflows_horizontally(css(".groves"))
  }
}

test "My Skyline's postcard is of the plan that's planted" {
  set_time_limit(120s)
  tab = open_game()
  for count, row in ["wild-umbrella", "umbrella-wild", "wild-umbrella"] {
    tab.visit("/#plan={row}-75")
    for button in ["Plant", "Postcard"] { tab.click(button) }
    expect becomes_true(5s, () => tab.downloads().size == count + 1)
  }

  cards = tab.downloads()
  expect cards.all(card => card.name == "My Skyline, day 1.png")
  expect cards[0].body != cards[1].body and cards[0].body == cards[2].body
}
