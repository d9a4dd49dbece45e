// What the page says about the game.
import ./rules/game { Game, craving }
import ./rules/giraffe { Giraffe }
import ./rules/herd { Member }
import ./rules/journal { Losses }
import ./rules/outgrown { Shortfall, Warning }
import ./rules/plans { Refusal, most_trees }
import ./rules/shapes { Verdict }
import ./rules/sites { Site }

pub fn meters(centimeters: Int) -> Text {
  "{centimeters / 100}.{(centimeters % 100).zero_pad(2)} m"
}

pub fn names(members: [Member]) -> Text { listed(members.map(member => member.title)) }

fn listed(titles: [Str]) -> Text {
  if titles.size < 2 { return titles.join("") }
  "{titles[..titles.size - 1].join(", ")} and {titles[titles.size - 1]}"
}

// What a giraffe is doing, or at dawn what it's about to do.
pub fn doing(play: Game, animal: Giraffe) -> Text {
  lure = craving(animal.member, play.day).name
  if play.phase is :night(_) {
    return if animal.is_hungry { "Went hungry" } else { "Digesting" }
  }

  if play.grove.is_fed(animal.member) { return "Full" }
  if animal.is_raiding(play.grove) { return "Too hungry to come for {lure}" }
  if play.phase == :dawn {
    return "Wants {lure}, with {play.menu(animal.member).size.with_noun("tasty twig", "tasty twigs")} there"
  }

  match animal.activity {
    :resting => "Can't find anything to eat"
    _ if animal.patience == 0 => "Has wandered off to feed"
    :sulking => "Nothing tasty by the {lure}"
    :sipping(_) => if lure == "salt" { "Licking the salt" } else { "Drinking" }
    _ if not animal.has_sipped => "Heading for the {lure}"
    else => "Browsing by the {lure}"
  }
}

pub fn to_clear(twigs: Int) -> Text { "{twigs.with_noun("twig", "twigs")} to clear" }

pub fn work_left(verdict: Verdict) -> Text {
  "{to_clear(verdict.strays)}, {verdict.gaps.with_noun("gap", "gaps")}"
}

pub fn shortfall(lost: Shortfall) -> Text { "{lost.twigs} outgrown, {lost.best_likeness}% at best" }

pub fn warning(ahead: Warning) -> Text {
  twigs = ahead.twigs.with_noun("twig", "twigs")
  meals = ahead.meals.with_noun("full meal", "full meals")
  "Toto will outgrow {twigs}{if ahead.twigs > 1 { ", the first" } else { "" }} after {meals}"
}

pub fn plan_record(days: Int?) -> Text {
  best = days else return "This plan has no record."
  "This plan's record is {best.with_noun("day", "days")}."
}

pub fn refusal(reason: Refusal) -> Text {
  match reason {
    :too_many_trees(count) =>
      "That's {count} trees, and there's room for {most_trees}. An arch is two."
    :no_wild_tree => "There's no wild tree. Add one to feed the herd."
    :no_shape => "There's no shape. Add one to sculpt."
    :off_scale => "A half-width or the mark is out of range."
    :nothing_to_clear(place) => "Piece {place + 1} has nothing to clear. Make it narrower."
  }
}

pub fn replacing(day: Int) -> Text { "Plant will replace the game at day {day} in My Skyline." }

pub const bad_link =
  "That link is cut short, or holds no plan that can be planted. Nothing has changed."

pub const failed_save = "Your changes couldn't be saved on this device."

pub fn damage(losses: Losses) -> Text? {
  if losses.is_total {
    return "Your save couldn't be read, so every grove and record had to start again."
  }

  groves = listed(losses.groves.map(slot => slot.title))
  match losses.groves.size {
    0 => none
    1 => "{groves} had to start again at day 1, because its save was damaged."
    else => "{groves} had to start again at day 1, because their saves were damaged."
  }
}

table opening(site: Site) -> Str {
  :shade      => "Drag the water and the salt beside the middle tree, so that the giraffes eat what's outside the dotted umbrella."
  :gateway    => "Two trees make one arch. Put the lures between the trunks to hollow it out, and spare its legs."
  :noon       => "Amara is just the height for the waist. Juma would eat the crown and Toto the skirt, so pick her day."
  :skyline    => "Three shapes at once. Clear the lowest leaves early, since Toto will soon be too tall to reach them."
  :planned(_) => "This skyline is yours to design. Press Plan to choose its trees and its mark, or sculpt it as it stands."
}

const tips = [
  "A different giraffe wants the salt each day, so check the tags before you start.",
  "Pink buds sprout back thicker on the third night. Have them stripped again and they're gone.",
  "The pale wild trees always grow back. Park a lure there when you don't need those giraffes.",
  "Red leaves are bitter, and white thorns hurt Toto most. Both wear off if a branch is left alone.",
  "You can move a lure in the middle of the day, and pause while you think.",
]

// The one thing that's most worth telling the player now.
pub fn advice(play: Game) -> Text {
  sulking = play.herd.filter(animal => animal.activity == :sulking).map(animal => animal.member)
  hungry = play.herd.filter(animal => animal.is_hungry).map(animal => animal.member)
  match play.phase {
    :triumph => "The skyline is finished, and everyone is fed."
    :dusk => "The mark has changed. End the day to see whether the skyline reaches it."
    :night(_) => "Night falls. Thorns grow, bitterness fades, and surviving buds sprout."
    :day(_) if not sulking.is_empty() =>
      "{names(sulking)} will wander off unless you move the lure to better leaves."
    :day(_) if play.is_sculpted() and play.won_on is none =>
      "That's the shape! Now it has to last until dusk, with everyone fed."
    :day(_) => "Each giraffe takes the tastiest leaves in reach. Move a lure at any time to steer."
    :dawn if not hungry.is_empty() =>
      "{names(hungry)} went hungry, and will eat half a meal anywhere before coming to a lure."
    :dawn if play.day == 1 => opening(play.site)
    :dawn => tips[(play.day - 2) % tips.size]
  }
}
