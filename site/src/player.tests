// The steps and questions that the page tests share.
import test_tabs { BrowserTab, TestColor, becomes_true, css, open_blank_tab, open_tab, wait }
import ./rules/game { Game }
import ./rules/journal { Journal }
import ./rules/plans { Piece }
import ./rules/sample_saves { save_of }

pub const save_warning = "Your changes couldn't be saved on this device."

pub const link_refusal =
  "That link is cut short, or holds no plan that can be planted. Nothing has changed."

// Painting is what makes these tests slow, so they take few frames, in a small window.
pub fn open_game() -> BrowserTab {
  tab = open_tab("/")
  tab.set_frame_rate(4)
  tab.resize(900, 800)
  tab
}

pub fn open_text(save: Str) -> BrowserTab {
  tab = open_game()
  store_save(tab, save)
  tab.reload()
  tab
}

pub fn open_saved(saved_game: Game) -> BrowserTab { open_text(save_of([saved_game])) }

// The heads are kept from bobbing, so that their pixels can be read.
pub fn open_still(saved_game: Game) -> BrowserTab {
  tab = open_saved(saved_game)
  tab.set_reduced_motion(true)
  tab.reload()
  wait(1s)
  tab
}

pub fn open_phone(width: Int, height: Int, saved_game: Game) -> BrowserTab {
  tab = open_blank_tab()
  tab.add_touch_screen()
  store_save(tab, save_of([saved_game]))
  tab.visit("/")
  tab.set_frame_rate(4)
  tab.resize(width, height)
  tab
}

// This isn't the page's own constant, since a change to that would lose everyone's saves.
pub const save_key = "topiary"

// Writes the save as another tab would, or clears it.
pub fn store_save(tab: BrowserTab, save: Str?, is_heard: Bool = true) {
  tab.store(:local, save_key, save, is_heard: is_heard)
}

pub fn stored_save(tab: BrowserTab) -> Text? { tab.stored(:local, save_key) }
pub fn damaged_copy(tab: BrowserTab) -> Text? { tab.stored(:local, "{save_key}.unread") }

pub fn stored_journal(tab: BrowserTab) -> Journal {
  journal.from_text(stored_save(tab) else panic("no save"))
}

pub fn saved_skyline(tab: BrowserTab) -> Game { stored_journal(tab).open(:my_skyline) }

// The color at a place in the first grove, in the rules' centimeters.
pub fn color_in_grove(tab: BrowserTab, x: Int, y: Int) -> TestColor {
  scale = tab.bounding_box(css(".stage canvas")).width / 2400.0
  tab.color_at(css(".stage canvas"), F64(x) * scale, (848.0 - F64(y)) * scale)
}

pub fn place_of(tab: BrowserTab, lure: Str) -> Int {
  tab.attribute(lure, "aria-valuenow")?.to_int() else panic("{lure} has no place")
}

// Points at the ground, at a place in the first grove.
pub fn point_at_ground(tab: BrowserTab, x: Int) {
  stage = tab.bounding_box(css(".stage"))
  tab.point_at(css(".stage"), F64(x) / 2400.0 * stage.width, stage.height * 0.9)
}

// Moves a lure by the keys, to a place that's a multiple of 20 from where it is.
pub fn move(tab: BrowserTab, lure: Str, x: Int) {
  while place_of(tab, lure) != x {
    gap = x - place_of(tab, lure)
    tab.press_in(
      lure,
      "{if gap.abs() >= 200 { "shift+" } else { "" }}{if gap > 0 { "right" } else { "left" }}",
    )
  }
}

pub fn is_leaf(color: TestColor) -> Bool { color.g > color.r and color.g > color.b + 25 }

pub fn is_red(color: TestColor) -> Bool {
  color.r > 150 and color.r > color.g + 80 and color.b < 110
}

// Plays a day at the fast pace, which has to be on already, until the game is waiting again.
pub fn play_day(tab: BrowserTab) {
  tab.click(css("#go"))
  expect becomes_true(15s, () => not tab.is_visible("Pause"))
}

// What each shape's card says is left to do.
pub fn work(tab: BrowserTab) -> List<Text> { tab.texts(css(".work")) }

// A game with one day played, on which 20 of the umbrella's 82 twigs were cleared.
pub fn after_one_day() -> BrowserTab {
  tab = open_game()
  tab.click("Fast")
  move(tab, "Water", 990)
  play_day(tab)
  expect work(tab) == ["62 twigs to clear, 0 gaps"]
  tab
}

// Replaces the row in the open planner. A piece with half-widths is an own shape.
pub fn enter_row(tab: BrowserTab, row: [Piece]) {
  while tab.count(css(".piece")) > 0 { tab.click("Remove piece 1") }
  for place, piece in row {
    tab.click("Add {piece.title().lower_ascii()}")
    :own(half_widths) = piece else continue
    for level, height in [80, 190, 300, 410, 520] {
      tab.type("Half-width of piece {place + 1} at {height} cm", "{half_widths[level]}")
    }
  }
}

// The kind of each piece in the open planner.
pub fn kinds(tab: BrowserTab) -> List<Text> {
  List.filled_by(tab.count(css(".piece")), place => tab.value("Kind of piece {place + 1}"))
}
