// The page has to fit every width from 360 up, with each button whole and inside its strip.
import test_tabs { BrowserTab, css, open_blank_tab }
import ./looking { is_inside }
import ./playing { Device, open_on }

with test_tabs

fn expect_to_fit(tab: BrowserTab, strips: [Str]) {
  expect not tab.overflows_horizontally(css("html, button:not(.plain), a"))
  for strip in strips {
    outer = tab.bounding_box(css(strip))
    expect tab.bounding_boxes(css("{strip} :is(button, a)")).all(it => is_inside(it, outer))
  }
}

test "a Fog fits a window that's only just wide enough for the commentary beside the map" {
  (width, height, device) = each(
    (672, 650, Device.laptop),
    (683, 650, Device.laptop),
    (720, 700, Device.touch_screen),
    (772, 650, Device.touch_screen),
  )
  tab = open_on(device, "/?level=fog&seed=1")
  tab.resize(width, height)
  expect_to_fit(tab, [".ends", ".controls"])

  // The buttons and the tally share one line.
  parts = tab.bounding_boxes(css(".controls > *"))
  expect parts.size == 6 and parts.all(it => it.y < parts[0].y + parts[0].height)
}

// These are the widths at which the style sheets change the layout.
const breaks: [Int; 7] = [544, 672, 800, 896, 960, 1024, 1152]

// Each strip has its widest buttons in one of these two scenes.
test "the page fits at any width, with a mouse or a touch screen, in play and once solved" {
  set_time_limit(240s)
  (is_solved, device) = (each(false, true), each(Device.laptop, Device.touch_screen))
  tab = open_on(device, "/?level={if is_solved { "crossing" } else { "fog" }}&seed=1")
  if is_solved {
    while tab.is_enabled("Hint") { tab.press("h") }
  } else {
    for target in ["Saffron at H6", "Indigo at F10"] { tab.tap(target) }
  }

  strips: List<Str> = if is_solved { [".finale"] } else { [".ends", ".readout"] }
  for width in List.filled_by(24, i => 360 + 40 * i) + breaks.flat_map(at => [at - 1, at]) {
    for height in [360, 650, 1180] {
      tab.resize(width, height)
      expect_to_fit(tab, strips + ["header", ".controls"])
    }
  }
}
