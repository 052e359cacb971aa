// What a cross's number means, said without sewing anything. This file is only for claims.
import ./cloth { Floss, Picture, Square }
import ./habits { Route }

// How many crosses a picture has of one color.
pub spec fn total_of(picture: Picture, floss: Floss) -> Int {
  picture.keys().count(square => picture.get(square) == floss)
}

// How many crosses of one color have been sewn when the route leaves this square. If the square has
// one of them, that's its number.
pub spec fn number_at(picture: Picture, floss: Floss, route: Route, square: Square) -> Int {
  picture.keys().count(other => picture.get(other) == floss and not route.is_before(square, other))
}

// Whether these squares have two crosses of one color, the second sewn next after the first.
pub spec fn are_consecutive(
  first: Square,
  second: Square,
  picture: Picture,
  floss: Floss,
  route: Route,
) -> Bool {
  picture.get(first) == floss
    and picture.get(second) == floss
    and number_at(picture, floss, route, second) == number_at(picture, floss, route, first) + 1
}

// How many of these squares have a cross of one color.
pub spec fn sewn_in(squares: [Square], picture: Picture, floss: Floss) -> Int {
  squares.count(square => picture.get(square) == floss)
}

// Whether a list goes along the route, and comes to every cross of one color.
pub spec fn visits_all(squares: [Square], picture: Picture, floss: Floss, route: Route) -> Bool {
  route.is_followed_by(squares)
    and every square, color in picture { color != floss or squares.has(square) }
}

// The crosses can be counted along any such list.
pub proof fn counted_along(squares: [Square], picture: Picture, floss: Floss, route: Route) {
  require visits_all(squares, picture, floss, route)
  claim total_of(picture, floss) == squares.count(square => picture.get(square) == floss)
  claim every i in 0..squares.size {
    number_at(picture, floss, route, squares[i])
      == squares[..i + 1].count(square => picture.get(square) == floss)
  }

  counts_agree(picture.keys(), squares, square => picture.get(square) == floss)
  prove every i in 0..squares.size {
    number_at(picture, floss, route, squares[i])
      == squares[..i + 1].count(square => picture.get(square) == floss)
  } by {
    (last, so_far) = (squares[i], squares[..i + 1])
    counts_agree(
      picture.keys(),
      so_far,
      other => picture.get(other) == floss and not route.is_before(last, other),
    )
    count_same(
      so_far,
      other => picture.get(other) == floss and not route.is_before(last, other),
      square => picture.get(square) == floss,
    )
  }
}

// If one picture has all of another's crosses of a color, and no more in all, it has just those.
pub proof fn none_to_spare(one: Picture, other: Picture, floss: Floss) {
  require total_of(one, floss) == total_of(other, floss)
  require every square: Square { one.get(square) != floss or other.get(square) == floss }
  claim every square: Square { (one.get(square) == floss) == (other.get(square) == floss) }

  counts_agree(one.keys(), other.keys(), square => one.get(square) == floss)
}

// Two lists with no repeats have the same count, if they both have every item that's counted.
proof fn counts_agree(first: [Square], second: [Square], is_counted: fn(Square) -> Bool) {
  require first.all_distinct(square => square), second.all_distinct(square => square)
  require every square in first { not is_counted(square) or second.has(square) }
  require every square in second { not is_counted(square) or first.has(square) }
  claim first.count(is_counted) == second.count(is_counted)
  decreases first.size

  if first.size > 0 {
    if second.find(first[0]) is some(at) {
      counts_agree(first[1..], second.without(at), is_counted)
    } else {
      counts_agree(first[1..], second, is_counted)
    }
  }
}
