part of evidence

// The thread changes sides at every hole, so each of its passes is at the end of a strand or a
// knot.
proof fn back_has_every_pass(stitches: [Stitch], back: [Stitch]) {
  require every strand: Stitch { back.has(strand) == is_on_back(strand, stitches) }
  require every i in 1..stitches.size {
    stitches[i].from == stitches[i - 1].to and stitches[i].side != stitches[i - 1].side
  }

  claim every stitch in stitches { has_end(back, stitch.from) and has_end(back, stitch.to) }

  prove every i, stitch in stitches { has_end(back, stitch.from) and has_end(back, stitch.to) } by {
    if stitch.side == :back {
      prove back.has(stitch)
    } else {
      prove back.has(
        if i == 0 { Stitch { ..stitch, side: :back, to: stitch.from } } else { stitches[i - 1] }
      )
      prove back.has(
        if i == stitches.size - 1 {
          Stitch { ..stitch, side: :back, from: stitch.to }
        } else {
          stitches[i + 1]
        }
      )
    }
  }
}

spec fn has_end(strands: [Stitch], pass: Pass) -> Bool {
  any strand in strands { strand.from == pass or strand.to == pass }
}
