import test_tabs { BrowserTab, becomes_true, css }
import ./player { move, open_game, open_saved, play_day }
import ./rules/plans { Piece, Plan, first_plan }
import ./rules/sample_games { idle_until }
import ./rules/sites { Site }

with test_tabs

// What a shape's card says below its gauge.
fn lines(tab: BrowserTab, card: Int = 1) -> List<Text> {
  tab.texts(css(".plot:nth-child({card}) p"))
}

test "the cards show each meal, each reach and the umbrella's likeness" {
  set_time_limit(120s)
  tab = open_game()
  expect tab.texts(css(".reach")) == ["tall, to 5.85 m", "middling, to 4.55 m", "calf, to 2.46 m"]
  expect tab.texts(css(".likeness")) == ["0/90%"]

  // The nine rows below the canopy have 8 + 9 + 8 + 9 + 10 + 9 + 10 + 9 + 10 twigs.
  expect tab.texts(css(".work")) == ["82 twigs to clear, 0 gaps"]

  // Amara and Toto eat 12 + 8 twigs below the canopy, while Juma stays by a wild tree.
  move(tab, "Water", 990)
  tab.click("Fast")
  tab.click("Start day 1")
  expect becomes_true(10s, () => tab.texts(css(".doing")) == ["Full", "Full", "Full"])
  expect tab.texts(css(".count")) == ["16/16", "12/12", "8/8"] and tab.count(css(".eaten")) == 36
  expect tab.texts(css(".work")) == ["62 twigs to clear, 0 gaps"]
  expect tab.texts(css(".likeness")) == ["24/90%"]
  expect becomes_true(10s, () => tab.is_visible("Start day 2"))
  expect tab.texts(css(".reach"))[2] == "calf, to 2.53 m"
}

test "a new grove warns of the twigs that Toto will outgrow, if it has any" {
  tab = open_game()
  expect lines(tab)[1..] == ["Toto will outgrow 8 twigs, the first after 5 full meals"]
  tab.click("The Gateway")
  expect lines(tab)[1..] == ["Toto will outgrow 6 twigs, the first after 6 full meals"]
  tab.click("The Timekeeper")
  expect lines(tab).size == 1
}

fn expect_umbrella(tab: BrowserTab, expected: List<Text>) {
  expect lines(tab)[0].starts_with("82 twigs to clear") and lines(tab)[1..] == expected
}

test "the card follows Toto's growth from night to night, and back with Undo" {
  set_time_limit(5m)
  tab = open_saved(idle_until(:shade, 5))
  tab.click("Fast")
  expect_umbrella(tab, ["Toto will outgrow 8 twigs, the first after 1 full meal"])

  // Today's meal counts until night falls, even once it's eaten.
  tab.click("Start day 5")
  expect becomes_true(15s, () => tab.texts(css(".count"))[2] == "8/8")
  expect_umbrella(tab, ["Toto will outgrow 8 twigs, the first after 1 full meal"])
  expect becomes_true(15s, () => tab.is_visible("Start day 6"))
  expect_umbrella(tab, [
    "4 outgrown, 95% at best",
    "Toto will outgrow 4 twigs, the first after 1 full meal",
  ])

  seventh: List<Text> = [
    "6 outgrown, 92% at best",
    "Toto will outgrow 2 twigs, the first after 1 full meal",
  ]
  play_day(tab)
  expect_umbrella(tab, seventh)
  play_day(tab)
  expect_umbrella(tab, ["8 outgrown, 90% at best"])
  tab.click("Undo")
  expect_umbrella(tab, seventh)
}

test "each of the skyline's cards has its own figures, and they all fit" {
  set_time_limit(120s)
  tab = open_saved(idle_until(each<Site>(:skyline, :planned(first_plan)), 6))
  expect lines(tab, card: 1)[1..]
    == ["1 outgrown, 98% at best", "Toto will outgrow 7 twigs, the first after 1 full meal"]
  expect lines(tab, card: 2)[1..]
    == ["3 outgrown, 95% at best", "Toto will outgrow 3 twigs, the first after 1 full meal"]
  expect lines(tab, card: 3).size == 1

  for width in [390, 1100, 1440] {
    tab.resize(width, 800)
    for box in ["html", ".plot:first-child", ".plot:nth-child(2)"] {
      expect not tab.overflows_horizontally(css(box))
    }
  }

  expect tab.bounding_box(css("main")).height <= 800.0
}

test "nothing spills out of the six cards of the last grove" {
  tab = open_game()
  tab.click("The Long Skyline")
  for width in [1366, 1100, 390] {
    tab.resize(width, 768)
    for card in [".giraffe-tall", ".giraffe-middling", ".plot:first-child", ".plot:last-child"] {
      expect not tab.overflows_horizontally(css(card))
    }
  }
}

test "five shapes' cards are all readable, at any width" {
  set_time_limit(120s)
  row: List<Piece> = [:umbrella, :own([0; 5]), :wild, :hourglass, :own([40; 5]), :umbrella]
  tab = open_saved(idle_until(:planned(Plan { row, mark: 100 }), 6))
  expect tab.texts(css(".plot h2"))
    == ["Umbrella", "Own shape", "Hourglass", "Own shape", "Umbrella"]
  for width in [320, 390, 760, 1100, 1440] {
    tab.resize(width, 800)
    expect not tab.overflows_horizontally(css("html"))
    for card in 1..=5 {
      for part in ["", ".heading", ".progress", ".work"] {
        expect not tab.overflows_horizontally(css(".plot:nth-child({card}) {part}"))
      }
    }
  }

  expect tab.bounding_boxes(css(".plot")).all(box => box.y < 700.0 and box.y + box.height <= 800.0)
}
