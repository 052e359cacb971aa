const pair: Picture =
  Map.of([(1, 0), (0, 1)], ((column, row)) => (Square { column, row }, Floss.madder))

fn passes(stitches: [Stitch]) -> Text {
  all = [stitches[0].from] + stitches.map(stitch => stitch.to)
  all.map(pass => "{pass.name()}:{pass.hole.x},{pass.hole.y}").join(" ")
}

test "Ada finishes each cross before she starts the next" {
  expect passes(sew(pair, :madder, :ada))
    == "1a:1,1 1b:2,0 1c:2,1 1d:1,0 2a:0,2 2b:1,1 2c:1,2 2d:0,1"
}

test "Cora starts with the leftmost column" {
  expect passes(sew(pair, :madder, :cora))
    == "1a:1,1 1b:0,2 1c:1,2 1d:0,1 2a:2,0 2b:1,1 2c:2,1 2d:1,0"
}

test "Inge sews the first halves going out, and the second halves coming home" {
  expect passes(sew(pair, :madder, :inge))
    == "1a:1,1 1b:2,0 2a:0,2 2b:1,1 2c:0,1 2d:1,2 1c:1,0 1d:2,1"
}

test "a color that isn't in the picture has no thread" { expect sew(pair, :woad, :ada).is_empty() }
