// The game that's being played.
import ./rules/game { Game }
import ./rules/optics { Setting }
import ./rules/picture { Picture }

pub var picture = Picture.sailboat
pub var game = Game(:sailboat, Random.below(1_000_000_000))

pub fn snap(setting: Setting) { @game.snap(setting) }
