// The state of the game, and all that a player can do to it.
import ./rules/observe { outcome_of }
import ./rules/path { path_of }
import ./rules/throw { Throw, first_throw }

pub var throw = first_throw

pub live outcome = outcome_of(@throw)
pub live path = path_of(@throw)

pub fn aim(changed: Throw) { @throw = changed }
