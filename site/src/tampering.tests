// Whatever is done to the numbers in a save, the game that opens can be played and shown.
import json { Tree }
import ./paint/pose { Pose }
import ./rules/game { Game, Lure }
import ./rules/journal
import ./rules/plans { Plan, first_plan }
import ./rules/sample_saves { save_with }
import ./words

// The ends of an Int, a Place, Ticks and a Size.
const extremes = [Int.min_value(), -10_000, -1, 0, 1000, 10_000, 1 << 56, Int.max_value()]

// Between them, the giraffes of these games do everything that has a number.
fn busy_games() -> List<Tree> {
  walking = `{"walking":{"x":700,"facing":"left"}}`
  activities = [walking, `{"stretching":[5,0]}`, `{"sipping":3}`, `{"chewing":3}`]
  activities.chunks(3).map(chunk => {
    var saved = json.parse(json.encode(Game(:shade))).tree()
    for place, activity in chunk {
      expect saved.put_at(["herd", "{place}", "activity"], json.parse(activity).tree())
    }

    expect saved.put_at(["won_on"], json.from_int(1))
    expect opened(saved).won_on == 1
    saved
  })
}

// The path to each number. Of the twigs it takes just one, from the middle tree.
fn numbers_in(node: json.Node, path: List<Text>) -> List<List<Text>> {
  var found = List<List<Text>>()
  match node.value() {
    :number(_) => found.push(path)
    :object(members) => for member in members {
      found.append(numbers_in(member.value, path + [Text(member.name)]))
    }
    :list(_) => for index in if path.last() == "twigs" { [120][..] } else { [0, 1, 2][..] } {
      found.append(numbers_in(node.item(index), path + ["{index}"]))
    }
    else => {}
  }

  found
}

fn opened(saved: Tree) -> Game {
  journal.from_text(save_with([Game(:shade)], :shade, saved.json())).open(:shade)
}

// A forger would keep the leaves adding up.
fn put_number(edit saved: Tree, path: [Text], number: Int) {
  expect saved.put_at(path.map(step => step[..]), json.from_int(number))
  grove = saved.at("grove")
  var leaves = i128(0)
  for twig in grove.at("twigs").items() { leaves += twig.at("clusters").int() }
  for meal in grove.at("meals").entries() { leaves += meal.value.int() }
  (name, balance) = if path.last() == "grown" {
    ("digested", number - leaves)
  } else {
    ("grown", leaves + grove.at("digested").int())
  }

  expect saved.put_at(["grove", name], json.parse("{balance}").tree())
}

test "whatever number is changed in a save, the game fits its grove and plays a whole day" {
  set_time_limit(120s)
  var saved = each(busy_games())
  path = each(numbers_in(saved.root(), []))
  put_number(edit saved, path, each(extremes))

  var play = opened(saved)
  expect Lure.all.all(lure => 120 <= play.place_of(lure) <= 2280)
  for index, planted in play.site.plant() {
    twig = play.grove.twigs[index]
    expect (twig.x, twig.y, twig.tree, twig.branch)
      == (planted.x, planted.y, planted.tree, planted.branch)
  }

  _ = words.advice(play)
  for animal in play.herd {
    _ = words.doing(play, animal)
    var stance = Pose(animal)
    stance.follow(animal, play, 0.1, 0.0)
  }

  play.carry_on()
  while not play.is_waiting() { _ = play.tick() }
}

test "whatever number is changed in a saved plan, an allowed plan opens and plays a whole day" {
  set_time_limit(120s)
  fresh = Game(:planned(Plan { row: [:own([40; 5]), :wild], mark: 60 }))
  var saved = json.parse(json.encode(fresh)).tree()
  path = each(numbers_in(saved.at("site"), ["site"]))
  number = each(extremes)
  put_number(edit saved, path, number)

  var play = journal.from_text(save_with([fresh], :my_skyline, saved.json())).open(:my_skyline)

  // Of these numbers, only a half-width of 0 is allowed.
  expect (play.site == :planned(first_plan)) == (number != 0 or path.last() == "mark")
  play.carry_on()
  while not play.is_waiting() { _ = play.tick() }
}
