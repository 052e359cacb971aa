// Everything that's saved: a game for each sampler that's been touched, and which one is out.
import json { Json }
import ./game { Game }
import ./samplers { Sampler, samplers }

// Samplers are named by their animals, so that they can be put in another order later.
pub data Album { current: Text = "", games: Map<Text, Game> = Map() }

pub Album is Json

pub fn Album.sampler(self) -> Sampler {
  samplers.first_where(sampler => sampler.animal == @current) else samplers[0]
}

pub fn Album.game(self, sampler: Sampler) -> Game {
  claim result.suits(sampler) or result == Game()

  if @games.get(sampler.animal) is some(game) and game.suits(sampler) { game } else { Game() }
}

// The next sampler that still faces the wall, going round to the start if need be.
pub fn Album.next(self) -> Sampler? {
  at = samplers.find(@sampler()) else panic("the current sampler is on the wall")
  (samplers[at + 1..] + samplers[..at]).first_where(sampler => not @game(sampler).is_turned)
}

test "the next sampler skips those that are turned, and goes round the end" {
  var turned = Game()
  turned.turn()
  var album = Album {
    current: "squirrel",
    games: Map.of(["fox", "duckling"], name => (name, turned)),
  }

  expect album.next()?.animal == "cat"
  for sampler in samplers { album.games[sampler.animal] = turned }
  expect album.next() is none
}
