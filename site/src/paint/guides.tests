// The crosses, squares and rings on the twigs, and the fans of reach, as the page paints them.
import test_tabs { BrowserTab, TestColor, css, wait }
import ../player {
  color_in_grove, is_red, open_game, open_saved, open_still, store_save, stored_save,
}
import ../rules/game { Lure }
import ../rules/sample_games { eve_of_triumph, forged, idle_until, with_twigs }

with test_tabs

// The twigs of the umbrella's two lowest rows, which are about 110 and 155 up.
fn low_twigs(play: Game) -> List<Twig> {
  play.grove.twigs.filter(twig => twig.tree == 1 and twig.y < 170)
}

// The same game, with only those rows left to clear.
fn nearly_trimmed(play: Game) -> Game {
  var twigs = copy play.grove.twigs
  for edit twig in twigs {
    if twig.tree == 1 and 170 <= twig.y < 509 { twig.clusters = 0 }
  }

  with_twigs(play, twigs)
}

fn is_gray(color: TestColor) -> Bool {
  [color.r, color.g, color.b].all(part => (part - 180).abs() <= 4)
}

fn twigs_painted(tab: BrowserTab, play: Game, is_wanted: fn(TestColor) -> Bool) -> List<Twig> {
  wait(1s)
  low_twigs(play).filter(twig => is_wanted(color_in_grove(tab, twig.x, twig.y)))
}

test "after seven idle days, the lowest eight twigs get no crosses" {
  set_time_limit(120s)
  play = nearly_trimmed(idle_until(:shade, 8))
  crossed = twigs_painted(open_saved(play), play, is_red)
  expect crossed.size == 9 and crossed.all(twig => twig.y > 150)
}

test "at every size of the calf, a twig is crossed just if some giraffe browses at its height" {
  set_time_limit(5m)

  // By this day no giraffe is standing in front of the tree.
  play = forged(nearly_trimmed(idle_until(:shade, 8)), `"growth":7`, "\"growth\":{each(0..=12)}")
  necks = play.herd.map(animal => animal.neck(play.growth))
  browsed =
    low_twigs(play).filter(twig => necks.any(reach => reach.lowest() <= twig.y <= reach.highest()))
  tab = open_saved(play)
  expect twigs_painted(tab, play, is_red) == browsed
  expect twigs_painted(tab, play, is_gray) == low_twigs(play).filter(twig => not browsed.has(twig))
}

test "outgrown twigs have squares on an untrimmed tree too, but only with the guides on" {
  set_time_limit(120s)
  play = idle_until(:shade, 8)
  tab = open_saved(play)
  expect twigs_painted(tab, play, is_gray).size == 8 and twigs_painted(tab, play, is_red).is_empty()
  tab.click("Guides")
  expect twigs_painted(tab, play, is_gray).is_empty()
  tab.click("How to play")
  expect tab.has_text(css(".field-guide"), "A gray square marks an outgrown twig")
}

test "the squares follow the calf's size, even if the trees haven't changed" {
  set_time_limit(120s)
  play = idle_until(:shade, 8)
  tab = open_saved(play)
  expect twigs_painted(tab, play, is_gray).size == 8
  save = stored_save(tab) else panic("no save")
  store_save(tab, save.replace(`"growth":7`, `"growth":5`))
  expect twigs_painted(tab, play, is_gray).size == 4
}

test "once few twigs are left to clear, those and no others are crossed" {
  set_time_limit(120s)
  var dawn = eve_of_triumph(:shade)
  for lure in Lure.all { dawn.move_lure(lure, 0) }
  tab = open_saved(dawn)
  wait(1s)

  // The umbrella's underside is at 537, and twigs within 28 of that aren't judged.
  twigs = dawn.grove.twigs.filter(twig => twig.tree == 1 and (twig.x - 1200).abs() < 180)
  crossed = twigs.filter(twig => is_red(color_in_grove(tab, twig.x, twig.y)))
  expect crossed.size > 5 and crossed == twigs.filter(twig => twig.clusters > 0 and twig.y < 509)
}

test "bare twigs inside the outline are ringed, and no others" {
  set_time_limit(120s)

  // Every third twig of the middle tree is bare. The umbrella's underside is at 537.
  fresh = Game(:shade)
  var twigs = copy fresh.grove.twigs
  for index, edit twig in twigs {
    if twig.tree == 1 and index % 3 == 0 { twig.clusters = 0 }
  }

  tab = open_saved(with_twigs(fresh, twigs))
  tab.set_reduced_motion(true)
  wait(1s)

  // The sky behind a bare twig is as pale as a ring, so look for what goes with the guides.
  near = twigs.filter(
    twig => (twig.x - 1200).abs() < 180 and 400 < twig.y < 670 and (twig.y - 537).abs() > 28
  )
  guided = near.map(twig => color_in_grove(tab, twig.x + 14, twig.y))
  tab.click("Guides")
  wait(1s)
  var ringed = List<Twig>()
  for i, twig in near {
    if (color_in_grove(tab, twig.x + 14, twig.y).r - guided[i].r).abs() > 8 { ringed.push(twig) }
  }

  expect ringed.size > 3 and ringed == near.filter(twig => twig.clusters == 0 and twig.y > 537)
}

test "a giraffe's reach is shaded on the side of its lure that faces the tree" {
  tab = open_game()
  wait(1s)

  // Juma's salt is at 1800, left of a trunk at 1970. He reaches 585 high and 330 past the salt.
  places = [(1760, 540), (2100, 340), (1690, 540), (2160, 340), (1790, 330), (1900, 610)]
  shaded = places.map(((x, y)) => color_in_grove(tab, x, y))
  tab.click("Guides")
  wait(1s)
  plain = places.map(((x, y)) => color_in_grove(tab, x, y))
  expect List.filled_by(6, i => (shaded[i].b - plain[i].b).abs() > 8)
    == [true, true, false, false, false, false]
}

test "a grown calf's fan is shaded as far as its grown neck reaches" {
  set_time_limit(120s)
  tab = open_still(forged(Game(:shade), `"growth":0`, `"growth":12`))

  // Toto faces left from 550 at the farthest, with a 150 cm neck that starts 180 cm up. Amara's fan
  // is all above 200.
  places = [(408, 180), (390, 180), (460, 138), (460, 120)]
  shaded = places.map(((x, y)) => color_in_grove(tab, x, y))
  tab.click("Guides")
  wait(1s)
  plain = places.map(((x, y)) => color_in_grove(tab, x, y))
  expect List.filled_by(4, i => (shaded[i].r - plain[i].r).abs() > 8) == [true, false, true, false]
}
