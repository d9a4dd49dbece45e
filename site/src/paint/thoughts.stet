// What a giraffe has on its mind that the player should know.
import ../rules/game { Game, Lure, craving }
import ../rules/giraffe { Giraffe, Ticks }

pub type Thought = hunger | impatience(left: Ticks) | craving(Lure)

pub fn thought_of(play: Game, animal: Giraffe) -> Thought? {
  if animal.is_raiding(play.grove) { return :hunger }
  if animal.activity == :sulking { return :impatience(animal.patience) }
  is_on_its_way = play.phase is :day(_) and not animal.has_sipped and animal.activity is :walking(_)
  if not is_on_its_way or play.grove.is_fed(animal.member) { return none }
  :craving(craving(animal.member, play.day))
}
