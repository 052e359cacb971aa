import test_tabs { css, open_tab }

with test_tabs

test "the first sampler starts with one old tear, and the strands that show in it" {
  tab = open_tab("/")
  expect tab.count(css("#torn-face .tear")) == 1
  expect tab.count(css(".knot")) == 1 and tab.count(css(".strand")) == 10
}

test "a click tears a window, until the tears run out" {
  tab = open_tab("/")
  for name in ["B4", "E5", "A1", "A6"] { tab.click(name) }
  expect tab.count(css("#torn-face .tear")) == 4
  expect tab.is_visible("0 tears left")
}
