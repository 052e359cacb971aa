// Everything that's saved: a game for each sampler that's been touched, and which one is out.
import json { Json }
import ./game { Game }
import ./samplers { Sampler, samplers }

pub type Album { current: Text = "", games: Map<Text, Game> = Map() }

pub Album is Json

pub fn Album.new() -> Album { Album {} }

pub fn Album.open(edit self, sampler: Sampler) {
  claim identical(@games, old @games)

  @current = sampler.saved_name()
}

pub fn Album.sampler(self) -> Sampler {
  samplers.first_where(sampler => sampler.saved_name() == @current) else samplers[0]
}

pub fn Album.game(self, sampler: Sampler) -> Game {
  claim result.suits(sampler) or result == Game()
  claim if @games.get(sampler.saved_name()) is some(saved) and saved.suits(sampler) {
    result == saved
  }

  if @games.get(sampler.saved_name()) is some(game) and game.suits(sampler) { game } else { Game() }
}

// Saves a move, which turned the game that was `shown` into the one that's `played`.
pub fn Album.save(edit self, sampler: Sampler, shown: Game, played: Game) {
  // A game that didn't suit its sampler would never be read back.
  require played.suits(sampler)
  claim if (old self).game(sampler) == shown { @games.get(sampler.saved_name()) == played }

  // Work that the player hasn't seen, such as another tab's, is never written over.
  claim if (old self).game(sampler) != shown { identical(self, old self) }
  claim every name, other in old @games {
    name == sampler.saved_name() or @games.get(name) == other
  }

  if @game(sampler) == shown { @games[sampler.saved_name()] = played }
}

// The next sampler that still faces the wall, going round to the start if need be.
pub fn Album.next(self) -> Sampler? {
  at = samplers.find(@sampler()) else panic("the current sampler is on the wall")
  (samplers[at + 1..] + samplers[..at]).first_where(sampler => not @game(sampler).is_turned)
}

test "the next sampler skips those that are turned, and goes round the end" {
  var turned = Game()
  turned.turn()
  var album = Album {
    current: "squirrel",
    games: Map.of(["fox", "duckling"], name => (name, turned)),
  }

  expect album.next()?.saved_name() == "cat"
  for sampler in samplers { album.games[sampler.saved_name()] = turned }
  expect album.next() is none
}
