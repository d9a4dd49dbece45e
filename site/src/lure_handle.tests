import test_tabs { BrowserTab, css, open_tab, wait }
import ./player { color_in_grove, open_game, place_of, point_at_ground, stored_save }

with test_tabs

// The picture is 660 pixels wide on a phone, so 66 of them are 240 cm of the first grove.
fn open_on_phone() -> BrowserTab {
  tab = open_game()
  tab.resize(390, 800)
  tab
}

fn is_near(place: Int, expected: Int) -> Bool { (place - expected).abs() <= 3 }

test "a lure follows a drag, stops at the grove's edge, and stays where it's dropped" {
  tab = open_tab("/")
  point_at_ground(tab, 640)
  tab.pointer_down()
  point_at_ground(tab, 1010)
  expect (place_of(tab, "Water") - 1000).abs() <= 2
  point_at_ground(tab, 5)
  tab.pointer_up()
  point_at_ground(tab, 130)
  point_at_ground(tab, 900)
  expect place_of(tab, "Water") == 120 and place_of(tab, "Salt") == 1800
}

test "the arrow keys move a lure, and the trough is painted there" {
  tab = open_tab("/")
  tab.press_in("Water", "shift+right")
  tab.press_in("Water", "left")
  expect place_of(tab, "Water") == 810
  wait(600ms)
  water = color_in_grove(tab, 810 + 40, 10)
  expect water.b > water.r + 100
}

test "on a phone the page fits, and a finger drags a lure" {
  tab = open_game()
  tab.resize(390, 800)
  tab.click("The Long Skyline")
  expect not tab.overflows_horizontally(css("html"))
  tab.click("First Shade")
  tab.finger_down("Water", 38.0, 30.0)
  tab.finger_move("Water", 38.0 + 66.0, 30.0)
  tab.finger_up()

  // The picture is 660 pixels wide here, so that was a tenth of the grove.
  expect (place_of(tab, "Water") - 870).abs() <= 3
}

test "a drag that the browser cancels leaves the lure where it was, and free to be taken again" {
  tab = open_on_phone()
  tab.finger_down("Water", 38.0, 30.0)
  tab.finger_move("Water", 38.0 + 66.0, 30.0)
  expect tab.count(css(".held")) == 1
  tab.cancel_touch()
  expect tab.count(css(".held")) == 0 and is_near(place_of(tab, "Water"), 870)

  tab.point_at("Water", 70.0, 30.0)
  expect is_near(place_of(tab, "Water"), 870)
  tab.finger_down("Water", 38.0, 30.0)
  tab.finger_move("Water", 38.0 + 66.0, 30.0)
  tab.finger_up()
  expect tab.count(css(".held")) == 0 and is_near(place_of(tab, "Water"), 1110)
}

test "two fingers drag the two lures at once" {
  tab = open_on_phone()
  tab.finger_down("Water", 38.0, 30.0, finger: 1)
  tab.finger_down("Salt", 8.0, 30.0, finger: 2)
  tab.finger_move("Water", 38.0 + 66.0, 30.0, finger: 1)
  tab.finger_up(finger: 1)
  tab.finger_move("Salt", 8.0 - 66.0, 30.0, finger: 2)
  tab.finger_up(finger: 2)
  expect is_near(place_of(tab, "Water"), 870) and is_near(place_of(tab, "Salt"), 1560)
}

test "a second finger takes a lure over, and keeps it when the first one lifts" {
  tab = open_on_phone()
  tab.finger_down("Water", 20.0, 30.0, finger: 1)
  tab.finger_down("Water", 60.0, 30.0, finger: 2)
  tab.finger_up(finger: 1)
  tab.finger_move("Water", 60.0 + 66.0, 30.0, finger: 2)
  tab.finger_up(finger: 2)
  expect tab.count(css(".held")) == 0 and is_near(place_of(tab, "Water"), 870)
}

test "Home and End take a lure to the edges of the grove" {
  tab = open_game()
  tab.click("The Gateway")
  tab.press_in("Water", "end")
  tab.press_in("Salt", "home")
  expect place_of(tab, "Water") == 2780 and place_of(tab, "Salt") == 120
}

fn is_in_view(tab: BrowserTab, lure: Str) -> Bool {
  (handle, view_port) = (tab.bounding_box(lure), tab.bounding_box(css(".window")))
  view_port.x < handle.x + handle.width / 2.0 < view_port.x + view_port.width
}

test "in a narrow window, the picture follows a lure that End sends to the far edge" {
  tab = open_on_phone()
  for key in ["w", "end"] { tab.press(key) }
  expect is_in_view(tab, "Water")
}

test "every key keeps the lure in view across the widest grove, and the picture fills its frame" {
  set_time_limit(120s)
  tab = open_on_phone()
  tab.click("The Long Skyline")
  lure = each("Water", "Salt")
  for (key, presses) in [
    ("home", 1), ("shift+right", 20), ("shift+down", 11), ("left", 12), ("end", 1),
  ] {
    for _ in 0..presses {
      tab.press_in(lure, key)
      expect is_in_view(tab, lure)
      expect tab.bounding_box(css(".stage canvas")) == tab.bounding_box(css(".stage"))
    }
  }
}

type Ending = lift | cancel | release_key | leave_handle

test "a move is saved as it ends, however it ends, and not before" {
  set_time_limit(120s)
  tab = open_on_phone()
  ending = each(Ending.all)
  if ending is :lift | :cancel {
    tab.finger_down("Water", 38.0, 30.0)
    tab.finger_move("Water", 38.0 + 66.0, 30.0)
  } else {
    tab.focus("Water")
    tab.key_down("right")
    for _ in 0..11 { tab.key_repeat("right") }
  }

  expect stored_save(tab) is none
  match ending {
    :lift => tab.finger_up()
    :cancel => tab.cancel_touch()
    :release_key => tab.key_up("right")
    :leave_handle => tab.focus("Fast")
  }

  tab.reload()
  expect is_near(place_of(tab, "Water"), 870)
}

test "a lure that's still held as the day starts is where that day begins again" {
  tab = open_on_phone()
  tab.finger_down("Water", 38.0, 30.0)
  tab.finger_move("Water", 38.0 + 66.0, 30.0)
  tab.press("p")
  tab.finger_up()
  expect tab.is_visible("Pause")
  tab.reload()
  expect tab.is_visible("Start day 1") and is_near(place_of(tab, "Water"), 870)
}
