// The twelve samplers on the wall, from the easiest to the hardest. Each pattern is written as it
// looks from the front.
import ./cloth { Picture, Square }
import ./evidence { Evidence, Skein, observe, skeins_of }
import ./habits { Stitcher }
import ./patterns { mirrored, read_pattern }

pub type Sampler {
  pub readonly stitcher: Stitcher,
  pub readonly key year: Int,

  // The paper has split with age in one place, so there's always something to start from.
  pub readonly old_tear: Square,

  // How many more windows the player may tear.
  pub readonly tears: Int,

  // These are the secrets. package.stet says which files may use the methods that read them.
  animal: Text,
  verse: (Text, Text),
  pattern: Text,
}

pub data Caption { animal: Text, verse: (Text, Text) }

pub fn Sampler.caption(self) -> Caption { Caption { animal: @animal, verse: @verse } }

// A game is saved under its animal, so that the samplers can be put in another order later.
pub fn Sampler.saved_name(self) -> Text { @animal }

pub fn Sampler.size(self) -> Int { @pattern.lines().size }

// The crosses, placed as they're seen from the back.
pub fn Sampler.picture(self) -> Picture { mirrored(read_pattern(@pattern), @size()) }

pub fn Sampler.skeins(self) -> List<Skein> { skeins_of(@picture()) }

pub fn Sampler.evidence(self, torn: [Square]) -> Evidence {
  observe(@picture(), @size(), @stitcher, [@old_tear] + torn)
}

pub const samplers: List<Sampler> = [
  Sampler {
    animal: "duckling",
    stitcher: :ada,
    year: 1838,
    verse: ("I am but seven, and this my first.", "Of all my ducks he is not the worst."),
    old_tear: Square { column: 3, row: 1 },
    tears: 3,
    pattern: """
      .yy...
      oyy...
      .yy..y
      .yyyyy
      .yyyy.
      ..oo..
      """,
  },
  Sampler {
    animal: "cat",
    stitcher: :ada,
    year: 1839,
    verse: ("She sat upon my work all day,", "And so I sewed her where she lay."),
    old_tear: Square { column: 3, row: 1 },
    tears: 3,
    pattern: """
      k...k..
      kkkkk..
      kykyk.k
      kkkkk.k
      .kkk..k
      .kkkk.k
      .kkkkk.
      """,
  },
  Sampler {
    animal: "rabbit",
    stitcher: :ada,
    year: 1841,
    verse: ("He ate the beans, he ate the kale,", "And all I ever saw was tail."),
    old_tear: Square { column: 5, row: 6 },
    tears: 5,
    pattern: """
      .w.w....
      .w.w....
      .www....
      wkwww...
      pwwwwww.
      ..wwwwwp
      ..wwwwwp
      .ww.www.
      """,
  },
  Sampler {
    animal: "goldfish",
    stitcher: :cora,
    year: 1856,
    verse: ("Round and round the bowl goes he,", "And takes it for the open sea."),
    old_tear: Square { column: 5, row: 4 },
    tears: 4,
    pattern: """
      .b......
      b..yy...
      ..ooo..y
      .okoooyy
      .oooooyy
      ..ooo..y
      ...y....
      ........
      """,
  },
  Sampler {
    animal: "snail",
    stitcher: :cora,
    year: 1858,
    verse: ("My aunt declares my needle slow.", "I asked my friend, and he said no."),
    old_tear: Square { column: 4, row: 5 },
    tears: 5,
    pattern: """
      .........
      g.g.wwww.
      g.gwyyyyw
      gggwywwyw
      .ggwywyyw
      .ggwywwww
      .gg.wyyy.
      .gggggggg
      .........
      """,
  },
  Sampler {
    animal: "whale",
    stitcher: :cora,
    year: 1861,
    verse: ("My father saw one off Cape Horn,", "The very night that I was born."),
    old_tear: Square { column: 4, row: 5 },
    tears: 5,
    pattern: """
      .s.s.....
      ..s......
      ..s...b.b
      .bbb..bbb
      bbbbb..b.
      bkbbbbbb.
      bbbbbbbb.
      .ssssbb..
      .........
      """,
  },
  Sampler {
    animal: "hen",
    stitcher: :martha,
    year: 1872,
    verse: ("Waste no thread and waste no grain,", "But cross the yard and back again."),
    old_tear: Square { column: 4, row: 1 },
    tears: 5,
    pattern: """
      .rr......
      .ww....ww
      yww...www
      .rww.wwww
      .wwwwwwww
      .wwyyyww.
      ..wwyyw..
      ...www...
      ...y.y...
      """,
  },
  Sampler {
    animal: "frog",
    stitcher: :martha,
    year: 1874,
    verse: ("I kissed him once, as stories say.", "He stayed a frog. I let him stay."),
    old_tear: Square { column: 6, row: 1 },
    tears: 6,
    pattern: """
      .ggg.ggg.
      .gkg.gkg.
      .ggggggg.
      .grgggrg.
      ..grrrg..
      ..ggggg..
      ggggggggg
      .ggggggg.
      ggg...ggg
      """,
  },
  Sampler {
    animal: "owl",
    stitcher: :martha,
    year: 1877,
    verse: ("We two sit up when day is through.", "I ask for light, and he asks who."),
    old_tear: Square { column: 4, row: 3 },
    tears: 6,
    pattern: """
      .w.....w.
      .wwwwwww.
      .yyywyyy.
      .ykywyky.
      .yyykyyy.
      .wwwwwww.
      .wwywyww.
      ..wwwww..
      kkkykykkk
      """,
  },
  Sampler {
    animal: "crab",
    stitcher: :inge,
    year: 1889,
    verse: ("He goes aslant, and so do I,", "And neither one will tell you why."),
    old_tear: Square { column: 3, row: 3 },
    tears: 4,
    pattern: """
      r.r...r.r
      rrr...rrr
      .r.k.k.r.
      .r.r.r.r.
      ..rrrrr..
      rrrrrrrrr
      ..rrrrr..
      .r.rrr.r.
      r.......r
      """,
  },
  Sampler {
    animal: "squirrel",
    stitcher: :inge,
    year: 1892,
    verse: ("Half is hidden on the way,", "And fetched again another day."),
    old_tear: Square { column: 7, row: 3 },
    tears: 6,
    pattern: """
      ......ooo.
      ..o..ooooo
      .ooo.ooo.o
      okoo.ooo..
      oooo..ooo.
      ..ooo..oo.
      wooooo.oo.
      w.ooooooo.
      ..oooooo..
      .oo.ooo...
      """,
  },
  Sampler {
    animal: "fox",
    stitcher: :inge,
    year: 1895,
    verse: ("You tracked me by the marks I made.", "Now here I sit, and unafraid."),
    old_tear: Square { column: 5, row: 2 },
    tears: 6,
    pattern: """
      o...o.....
      oo.oo.....
      ooooo.....
      okoko...ss
      ooooo..oos
      .oko...ooo
      .sooo..ooo
      .soooo.ooo
      .oooooooo.
      .k.kooo...
      """,
  },
]
