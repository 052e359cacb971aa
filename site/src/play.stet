// The sampler that's being worked on, and the game so far.
import ./cloth { Square }
import ./game { Game }
import ./samplers { samplers }

pub var game = Game()

pub live sampler = samplers[0]
live torn = @game.torn
pub live evidence = @sampler.evidence(@torn)

pub fn tear(square: Square) { @game.tear(@sampler, square) }
