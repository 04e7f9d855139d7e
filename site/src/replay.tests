import test_tabs { css, wait }
import ./playing { current_beat, errand_after, position }

with test_tabs

test "watching flies each beat in turn, with its remarks" {
  tab = errand_after(9)
  tab.set_frame_rate(10)
  tab.click("Watch")
  wait(5s)
  expect tab.texts(css(".bubble")) == ["I’m over a roof. Good morning, chimney!"]
  expect current_beat(tab) == "2" and position(tab, ".fliers .turtle") == "390.0 270.0"
  wait(16s)
  expect current_beat(tab) == "9" and tab.is_visible("Watch") and tab.count(css(".bubble")) == 0
}

test "watching ends as soon as the player does anything else" {
  tab = errand_after(9)
  tab.set_frame_rate(10)
  for (target, beat) in [("Stop", "9"), ("Forward", "2"), ("Hop", "1")] {
    tab.click("Watch")
    wait(3s)
    tab.click(target)
    expect tab.count(css(".bubble")) == 0
    wait(3s)
    expect current_beat(tab) == beat
  }
}
