// The dialog that says how to play.
import test_tabs { css, open_tab }

with test_tabs

test "the guide opens and closes, and keeps its keys from the game" {
  tab = open_tab("/")
  tab.click("How to play")
  expect tab.is_visible("How to read the back of a sampler")
  tab.press("f")
  tab.click("Back to the frame")
  expect not tab.is_visible("How to read the back of a sampler")
  expect tab.count(css(".forced")) == 0
}

test "the guide says how each star is earned" {
  tab = open_tab("/")
  tab.click("How to play")
  for words in [
    "with every square right, and you earn the first",
    "the second if you took no hints",
    "the third if you have a tear to spare",
  ] {
    expect tab.has_text(css(".guide"), words)
  }
}

test "the guide explains the signs on the pencils" {
  tab = open_tab("/")
  tab.click("How to play")
  for words in [
    "A tick means that a color is done",
    "A question mark means that it has its full number",
    "the thread you can see doesn't settle it yet",
    "The signs aren't hints, and cost no star",
  ] {
    expect tab.has_text(css(".guide"), words)
  }
}

test "the guide explains the verdict and earned tears" {
  tab = open_tab("/")
  tab.click("How to play")
  for words in [
    "you're told whether another fits too, and that costs no star",
    "are in doubt, and are outlined",
    "you earn a tear on one of them",
    "any square that has no window",
    "An earned tear is never one to spare",
  ] {
    expect tab.has_text(css(".guide"), words)
  }
}
