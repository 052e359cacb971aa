import ./helpers { Spot, at, chart_of, duckling, squares_at }
import ./samplers { samplers }

fn solved() -> Game {
  var game = Game()
  game.set_chart(chart_of(duckling.picture()))
  game
}

test "tears run out, and none is spent on the same window twice" {
  var game = Game()
  for name in ["D2", "A1", "A1", "G1", "B5", "E5", "F6"] { game.tear(duckling, at(name)) }
  expect game.torn == squares_at("A1 B5 E5")
}

// The squares where a tear would be made.
fn tearable(game: Game, verdict: Verdict?) -> List<Square> {
  all_squares(6).filter(square => {
    var tried = copy game
    tried.tear(duckling, square, verdict: verdict)
    tried != game
  })
}

fn all_but(windows: Str) -> List<Square> {
  all_squares(6).filter(square => not squares_at(windows).has(square))
}

const feet = Verdict.in_doubt(squares_at("D6 E6 F6"))

test "while tears are left, they go on any square and none is earned" {
  verdict: Verdict? = each(none, :only_chart, feet, :too_tangled)
  game = saved("B4 C4", 0)
  expect tearable(game, verdict) == all_but("D2 B4 C4")
  expect not game.has_earned_tear(duckling, verdict)
}

test "once they're spent, the verdict says where a tear may go" {
  game = saved("B4 C4 E4", 0)
  expect tearable(game, none).is_empty() and not game.has_earned_tear(duckling, none)
  expect tearable(game, :only_chart).is_empty() and not game.has_earned_tear(duckling, :only_chart)
  expect tearable(game, feet) == squares_at("D6 E6 F6") and game.has_earned_tear(duckling, feet)
  expect tearable(game, :too_tangled) == all_but("D2 B4 C4 E4")
  expect game.has_earned_tear(duckling, :too_tangled)
}

test "earned tears have no limit, and cost only the tear to spare" {
  var game = solved()
  for square in all_squares(6) { game.tear(duckling, square, verdict: :too_tangled) }
  expect game.tears_left(duckling) == 0 and game.earned_tears_made(duckling) == 32
  game.turn()
  expect game.stars(duckling) == [:true_chart, :unaided]
}

test "a turned frame takes no more tears or marks" {
  var game = Game()
  game.turn()
  game.tear(duckling, at("A1"))
  game.set_chart(marked(Chart(), [at("A1")], :dot))
  expect game.torn.is_empty() and game.chart.is_empty()
}

test "a hint that's counted after the frame is turned takes no star away" {
  var game = solved()
  game.turn()
  game.count_hint()
  expect game.stars(duckling) == [:true_chart, :unaided, :sparing]
}

test "a true chart earns its stars when the frame is turned, whatever dots it has" {
  var game = solved()
  game.set_chart(marked(game.chart, [at("A1")], :dot))
  expect game.stars(duckling).is_empty()
  game.turn()
  expect game.stars(duckling) == [:true_chart, :unaided, :sparing]
}

test "hints and spent tears each cost a star" {
  var game = solved()
  game.count_hint()
  for name in ["A1", "B5", "E5"] { game.tear(duckling, at(name)) }
  game.turn()
  expect game.stars(duckling) == [:true_chart]
}

test "an extra cross, a missing one and a wrong color are all wrong" {
  var game = solved()
  game.set_chart(marked(marked(game.chart, squares_at("A1 F2"), :cross(:weld)), [at("D1")], none))
  game.turn()
  expect wrong_squares(crosses_in(game.chart), duckling.picture(), 6) == squares_at("A1 D1 F2")
  expect game.stars(duckling).is_empty()
}

test "a game survives being saved" {
  var game = solved()
  game.tear(duckling, at("B5"))
  expect json.decode<Game>(json.encode(game)) == game
  expect game.suits(duckling) and not game.suits(samplers[1])
}

fn saved(torn: Str, hints: Int) -> Game {
  squares = squares_at(torn).map(square => "\{\"column\":{square.column},\"row\":{square.row}}")
  json.decode<Game>("\{\"torn\":[{squares.join(",")}],\"hints\":{hints}}")
}

test "a saved game is refused if it couldn't have been played" {
  for torn in ["B5 A1 F6", "A1 B1 C1 D1"] { expect saved(torn, 2).suits(duckling) }

  // The duckling is six squares wide, allows three tears, and has its old one at D2.
  for torn in ["B5 A1 B5", "B5 D2", "A1 B1 C1 D1 A1", "G1"] {
    expect not saved(torn, 2).suits(duckling)
  }

  expect not saved("B5", -1).suits(duckling)
}

type Move = tear(Spot) | earned_tear(Spot) | cross(Spot) | dot(Spot) | hint | turn

test "a game that's been played is never refused" (moves: List<Move>) {
  var game = Game()
  for move in moves {
    match move {
      :tear(spot) => game.tear(duckling, all_squares(6)[spot])
      :earned_tear(spot) => game.tear(duckling, all_squares(6)[spot], verdict: :too_tangled)
      :cross(spot) => game.set_chart(marked(game.chart, [all_squares(6)[spot]], :cross(:weld)))
      :dot(spot) => game.set_chart(marked(game.chart, [all_squares(6)[spot]], :dot))
      :hint => game.count_hint()
      :turn => game.turn()
    }

    expect json.decode<Game>(json.encode(game)).suits(duckling)
  }
}
