// The game that's being played, and everything that the player can do to it.
import ./rules/game { Game }

pub var play = Game(:shade)
