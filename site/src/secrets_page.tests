// The page has no way to a picture until its frame is turned. These look at the other ways in which
// it could tell: by drawing more thread than the windows show, or by naming the animal.
import test_tabs { BrowserTab, css, open_tab }
import ./helpers { at, fox }
import ./samplers { Sampler, samplers }

with test_tabs

fn names_the_animal(tab: BrowserTab, sampler: Sampler) -> Bool {
  screen = tab.screen()
  letters = screen.lower_ascii().bytes.map(byte => if byte is 'a'..='z' { byte } else { ' ' })
  letters.words().list().any(word => word == sampler.caption().animal.bytes)
    or screen.contains(sampler.caption().verse.0)
    or screen.contains(sampler.caption().verse.1)
}

test "until a frame is turned, the page has only the thread in its windows, and no name" {
  set_time_limit(120s)
  tab = open_tab("/")
  for i, sampler in samplers {
    tab.click("Sampler {i + 1}")
    tab.click("Tear a window")
    tab.press_in("A1", "enter")
    tab.click("What's forced?")
    expect tab.count(css(".stage .yarn")) == sampler.evidence([at("A1")]).strands.size
    expect tab.count(css(".leg, .wrong, .bare-back, .miniature path")) == 0
    expect tab.count(css(`.hanging[aria-description="facing the wall"]`)) == samplers.size
    expect not samplers.any(hanging => names_the_animal(tab, hanging))
  }

  tab.click("Turn the frame")
  tab.click("Turn it anyway")
  tab.click("Skip to the end")
  expect names_the_animal(tab, fox)
  for part in [".leg", ".wrong", ".bare-back", ".miniature path"] {
    expect tab.count(css(part)) > 0
  }
}
