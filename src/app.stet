// The state of the interface, and what the player can do to it.
import ./generate
import ./kingdom { Kingdom }

pub type App { pub readonly seed: Int, pub readonly kingdom: Kingdom }

pub fn App.new(seed: Int) -> App { App { seed, kingdom: generate.kingdom_from(seed) } }
