import test_tabs { BrowserTab, TestColor, css }
import ./player { open_game }

with test_tabs

test "opening the field guide pauses a day, but doesn't hold up one that hasn't begun" {
  tab = open_game()
  tab.click("How to play")
  expect tab.count(css(".specimens li")) == 6
  tab.press("p")
  tab.press("escape")
  tab.click("Start day 1")
  expect tab.is_visible("Pause")
  tab.click("How to play")
  tab.click("Back to the grove")
  expect tab.is_visible("Resume") and tab.count(css("dialog")) == 0
}

test "How to play says that a plan may not be winnable, and how to change its mark" {
  tab = open_game()
  tab.click("How to play")
  expect tab.has_text(css(".field-guide"), "Nothing promises that a plan can be won.")
  expect tab.has_text(css(".field-guide"), "press Keep my trees")
}

// The colors of a square of pixels in the middle of one of the field guide's pictures.
fn specimen_colors(tab: BrowserTab, number: Int) -> List<TestColor> {
  picture = css(".specimens li:nth-child({number}) canvas")
  List.filled_by(49, i => tab.color_at(picture, F64(23 + i % 7 * 3), F64(19 + i / 7 * 3)))
}

test "bitter leaves are painted red, and only thorny ones have white spikes" {
  set_time_limit(120s)
  tab = open_game()
  tab.click("How to play")
  pictures = [1, 2, 3].map(number => specimen_colors(tab, number))
  expect pictures.map(colors => colors.count(color => color.r > color.g + 80) > 5)
    == [false, true, false]
  expect pictures.map(colors => colors.any(color => color.b > 200)) == [false, false, true]
}
