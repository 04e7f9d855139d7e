// The page has to say so for as long as it has work that it couldn't save.
import random
import test_tabs { BrowserTab, css, open_tab, role }
import ./playing { current_beat, errand_after, pins, tally }

with test_tabs

fn shows_sign(tab: BrowserTab) -> Bool {
  tab.texts(role(:alert)).has("Your latest work isn’t saved on this device.")
}

fn dismiss_all(tab: BrowserTab) {
  while tab.count(role(:button, "Dismiss")) > 0 { tab.click("Dismiss") }
}

test "the sign that work isn't saved stays through later moves, and goes once it's saved" {
  tab = errand_after(2)
  tab.set_storage_full(true)
  expect not shows_sign(tab)
  tab.click("Indigo to D5")
  dismiss_all(tab)
  tab.click("Indigo to D9")
  expect shows_sign(tab)
  tab.set_storage_full(false)
  tab.click("Saffron to F5")
  expect tab.texts(role(:alert)) == []
  tab.reload()
  expect current_beat(tab) == "6"
}

fn work_shown(tab: BrowserTab) -> Text { "{pins(tab)}, {tally(tab)}" }

type Act = hint | ring | dead_end | fill_or_empty | other_level | other_tab | reload

// The witnesses are tabs that never fail to save, so they show what a reload would find.
test "whatever came before, work is saved or the page says that it isn't" {
  set_time_limit(240s)
  levels = ["Crossing", "Migration"]
  witnesses = levels.map(title => open_tab("/?level={title.lower_ascii()}&seed=1"))
  tab = open_tab("/?level=crossing&seed=1")
  var rng = random.new(each(0..3)), level = 0, is_full = false
  var may_be_unsaved = false, is_behind = false
  for _ in 0..40 {
    act = Act.all[rng.below(Act.all.size)]
    match act {
      :hint => tab.press("h")
      :ring => tab.click(css(".target:nth-child({1 + rng.below(tab.count(css(".target")))})"))
      :dead_end => tab.press("d")
      :fill_or_empty => {
        is_full = not is_full
        tab.set_storage_full(is_full)
      }
      :other_level => {
        level = 1 - level
        tab.click(levels[level])
      }
      :other_tab => if not is_full {
        witnesses[rng.below(2)].press("h")
        is_behind = shows_sign(tab)
      }
      :reload => {
        tab.reload()
        (may_be_unsaved, is_behind) = (false, false)
      }
    }

    // A hint is always new work, and saves all that came before unless that would erase a tab's.
    if is_full and act is :hint | :ring | :dead_end { may_be_unsaved = true }
    if not is_full and act == :hint and not is_behind { may_be_unsaved = false }

    dismiss_all(tab)
    expect shows_sign(tab) or work_shown(tab) == work_shown(witnesses[level])
    expect may_be_unsaved or not shows_sign(tab)
  }
}

test "the sign stays on another puzzle, and a move there saves the first one's work too" {
  tab = errand_after(2)
  tab.set_storage_full(true)
  for target in ["Indigo to D5", "Hop"] { tab.click(target) }
  expect shows_sign(tab)
  tab.set_storage_full(false)
  tab.click("Hint")
  expect not shows_sign(tab)
  tab.reload()
  tab.click("Errand")
  expect pins(tab) == "D6-F2 D7-F3 H7-F3 H7-D5"
}
