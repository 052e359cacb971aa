// Why a search that finds nothing has passed over no picture. Each picture has a track through the
// search, and no point on a track is ever a dead end.
part of search

spec fn Search.is_on_track(self, picture: Picture, progress: [Progress], position: Int) -> Bool {
  opaque

  progress.size == @threads.size
    and every i, ways in @threads { progress[i].is_of(picture, ways.floss, @squares, position) }
}

// The thread that sews this position in a picture.
spec fn Search.choice_in(self, picture: Picture, position: Int) -> Int? {
  claim if result is some(i) { 0 <= i < @threads.size }

  @threads.find_where(ways => has_cross(picture, ways.floss, @squares, position))
}

spec fn Search.is_dead(self, progress: [Progress], position: Int) -> Bool {
  every picture: Picture {
    not (@admits(picture) and @is_on_track(picture, progress, position))
  }
}

// Once the search has run out of patience, it marks dead ends that it hasn't looked into.
spec fn Search.are_dead(self, dead_ends: Set<(Int, List<Progress>)>) -> Bool {
  dead_ends.size >= patience or every end in dead_ends { @is_dead(end.1, end.0) }
}

proof fn stays_on_track(
  search: Search,
  before: [Progress],
  after: [Progress],
  position: Int,
  choice: Int?,
) {
  require 0 <= position < search.squares.size, after.size == before.size
  require every i, progress in after {
    if choice == i {
      progress.sewn == before[i].sewn + 1 and progress.next == position + 1
    } else {
      progress == before[i]
    }
  }

  claim every picture: Picture {
    if search.admits(picture)
        and search.is_on_track(picture, before, position)
        and search.choice_in(picture, position) == choice {
      search.is_on_track(picture, after, position + 1)
    }
  }
}
