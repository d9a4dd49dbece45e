import ./keeper
import ./plans { first_plan }
import ./sample_games { arch_plan }
import ./sample_saves { save_of_arch_plan, save_with }

// Each differs from a new game, so that starting it again would show.
fn five_games() -> List<Game> {
  var games = Slot.all.map(slot => Game(slot.first_site()))
  for edit play in games { play.move_lure(:water, 900) }
  games
}

fn expect_others_to_outlast(slot: Slot, damaged: Str) {
  games = five_games()
  journal = from_text(save_with(games, slot, damaged))
  expect journal.last_slot == :gateway and journal.records.get(:shade) == 3
  expect games.all(play => play.site.slot() == slot or journal.open(play.site.slot()) == play)
  is_lost = journal.open(slot) == Game(journal.site_in(slot))
  expect journal.losses == Losses { groves: if is_lost { [slot] } else { [] } }
}

test "a save of the old page opens as it was, however it's spaced" {
  games = five_games()
  text = save_with(games, :shade, json.encode(games[0]))
  journal = from_text(if each(true, false) { json.pretty(text) } else { text })
  expect Slot.all.map(slot => journal.open(slot)) == games and journal.losses == Losses {}
}

test "losses add up from one damaged save to the next" {
  first = from_text(save_with(five_games(), :noon, `{"growth":}`))
  expect from_text(json.encode(first)) == first
  second = from_text(json.encode(first).replace(`"site":"shade"`, `"site":"shad"`))
  expect second.losses == Losses { groves: [:shade, :noon] } and second.records.get(:shade) == 3
}

test "no value in place of a grove's game costs another grove or a record" (value: json.Sample) {
  set_time_limit(120s)
  for slot in Slot.all { expect_others_to_outlast(slot, value.tree().json()) }
}

table Typo | text: Str {
  nothing  | ""
  digits   | "99"
  letter   | "x"
  quote    | `"`
  comma    | ","
  opening  | "["
  closing  | "]"
  brace    | "}"
}

// The place counts from the end, where a game has everything but its twigs.
test "no slip in a grove's text costs another grove or a record" (
  slot: Slot,
  place: u16,
  lost: u8,
  typo: Typo,
) {
  set_time_limit(120s)
  text = json.encode(five_games()[Int(slot)])
  end = text.size - place % text.size
  expect_others_to_outlast(slot, text[..max(end - lost, 0)] + typo.text + text[end..])
}

test "a game that reads well but can't be carried on with is named as lost" {
  (was, now) = each(
    (`"water":900`, `"water":2281`),
    (`"salt":1800`, `"salt":119`),
    (`"site":"noon"`, `"site":"shade"`),
    (`"tree":2`, `"tree":1`),
    (`"is_wild":false`, `"is_wild":true`),
    (`"phase":"dawn"`, `"phase":{"day":5}`),
    (`"activity":"idle"`, `"activity":{"stretching":[9999,0]}`),
    (`"day":1`, `"day":9223372036854775807`),
  )
  games = five_games()
  journal = from_text(save_with(games, :noon, json.encode(games[2]).replace(was, now)))
  expect journal.losses == Losses { groves: [:noon] } and journal.open(:noon) == Game(:noon)
}

test "nothing that play saves is taken for damage" {
  set_time_limit(120s)
  var play = Game(each(Slot.all).first_site())
  var journal = Journal()
  for _ in 0..5 {
    keeper.place_lures(edit play)
    keeper.play_day(edit play)
    journal.note(play, journal.open(play.site.slot()))
    expect from_text(json.encode(journal)) == journal and journal.find(play.site.slot()) == play
  }
}

test "a damaged My Skyline starts again with its plan, or with the first plan if that's damaged" {
  too_long = `"row":[` + `"arch",`.repeat(100)
  (was, now, plan) = each<(Text, Text, Plan)>(
    (`"growth":1`, `"growth":99`, arch_plan),
    (`"growth":1`, `"growth":one`, arch_plan),
    (`"water":2000`, `"water":2281`, arch_plan),
    (`"mark":90}},"grove"`, `"mark":91}},"grove"`, first_plan),
    (`"mark":90`, `"mark":91`, first_plan),
    (`"mark":90}},"grove"`, `"mark":x}},"grove"`, first_plan),
    (`"wild"],"mark":90}},"grove"`, `"arch"],"mark":90}},"grove"`, first_plan),
    (`"site":{"planned":{"row":[`, `"site":{"planned":{` + too_long, first_plan),
  )
  text = save_of_arch_plan()
  expect text.contains(was)
  journal = from_text(text.replace(was, now))
  expect journal.open(:my_skyline) == Game(:planned(plan))
    and journal.site_in(:my_skyline) == :planned(plan)
  expect journal.losses == Losses { groves: [:my_skyline] }
  expect journal.records.get(:planned(first_plan)) == 17 and journal.open(:gateway).day == 3
  expect from_text(json.encode(journal)) == journal
}

test "no slip outside its plan costs My Skyline that plan" (place: u16, lost: u8, typo: Typo) {
  set_time_limit(120s)
  site = Site.planned(Plan { row: [:own([40; 5]), :wild], mark: 100 })
  text = json.encode(Game(site))
  plan_end = `{"site":`.size + json.encode(site).size - 1
  end = text.size - place % (text.size - plan_end)
  damaged = text[..max(end - lost, plan_end)] + typo.text + text[end..]
  expect from_text(save_with(five_games(), :my_skyline, damaged)).open(:my_skyline).site == site
}

// The other test of slips seldom gets as far back as the plan.
test "no slip in a plan costs another grove or a record" (place: u8, lost: u8, typo: Typo) {
  set_time_limit(120s)
  text = json.encode(five_games()[Int(Slot.my_skyline)])
  expect_others_to_outlast(
    :my_skyline,
    text[..place % 90] + typo.text + text[place % 90 + lost % 16..],
  )
}

test "a saved plan whose own shape has nothing to clear is damaged, though its trees are right" {
  play = Game(:planned(Plan { row: [:wild, :own([40; 5])], mark: 75 }))
  text = json.encode(play).replace("[40,40,40,40,40]", "[240,240,240,240,240]")
  journal = from_text(save_with([play], :my_skyline, text))
  expect journal.open(:my_skyline) == Game(:planned(first_plan))
  expect journal.losses == Losses { groves: [:my_skyline] }
}
