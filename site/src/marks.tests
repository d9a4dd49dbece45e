// The marks that the picture puts on twigs to clear.
import json
import test_tabs { BrowserTab, TestColor, css, wait }
import ./player { color_in_grove, is_red, open_saved, store_save, stored_save }
import ./rules/game { Game }
import ./rules/grove { Grove }
import ./rules/sample_games { forged, idle_until, with_twigs }
import ./rules/twig { Twig }

with test_tabs

// The twigs of the umbrella's two lowest rows, which are about 110 and 155 up.
fn low_twigs(play: Game) -> List<Twig> {
  play.grove.twigs.filter(twig => twig.tree == 1 and twig.y < 170)
}

// The same game, with only those rows left to clear.
fn nearly_trimmed(play: Game) -> Game {
  var twigs = copy play.grove.twigs
  for edit twig in twigs {
    if twig.tree == 1 and 170 <= twig.y < 509 { twig.clusters = 0 }
  }

  with_twigs(play, twigs)
}

fn is_gray(color: TestColor) -> Bool {
  [color.r, color.g, color.b].all(part => (part - 180).abs() <= 4)
}

fn marked(tab: BrowserTab, play: Game, is_mark: fn(TestColor) -> Bool) -> List<Twig> {
  wait(1s)
  low_twigs(play).filter(twig => is_mark(color_in_grove(tab, twig.x, twig.y)))
}

test "after seven idle days, the lowest eight twigs get no crosses" {
  set_time_limit(120s)
  play = nearly_trimmed(idle_until(:shade, 8))
  crossed = marked(open_saved(play), play, is_red)
  expect crossed.size == 9 and crossed.all(twig => twig.y > 150)
}

test "at every size of the calf, a twig is crossed just if some giraffe browses at its height" {
  set_time_limit(5m)

  // By this day no giraffe is standing in front of the tree.
  play = forged(nearly_trimmed(idle_until(:shade, 8)), `"growth":7`, "\"growth\":{each(0..=12)}")
  necks = play.herd.map(animal => animal.neck(play.growth))
  browsed =
    low_twigs(play).filter(twig => necks.any(reach => reach.lowest() <= twig.y <= reach.highest()))
  tab = open_saved(play)
  expect marked(tab, play, is_red) == browsed
  expect marked(tab, play, is_gray) == low_twigs(play).filter(twig => not browsed.has(twig))
}

test "outgrown twigs are marked on an untrimmed tree too, but only with the guides on" {
  set_time_limit(120s)
  play = idle_until(:shade, 8)
  tab = open_saved(play)
  expect marked(tab, play, is_gray).size == 8 and marked(tab, play, is_red).is_empty()
  tab.click("Guides")
  expect marked(tab, play, is_gray).is_empty()
  tab.click("How to play")
  expect tab.has_text(css(".field-guide"), "A gray square marks an outgrown twig")
}

test "the marks follow the calf's size, even if the trees haven't changed" {
  set_time_limit(120s)
  play = idle_until(:shade, 8)
  tab = open_saved(play)
  expect marked(tab, play, is_gray).size == 8
  save = stored_save(tab) else panic("no save")
  store_save(tab, save.replace(`"growth":7`, `"growth":5`))
  expect marked(tab, play, is_gray).size == 4
}
