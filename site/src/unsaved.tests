// The page has to say so for as long as it has work that it couldn't save.
import test_tabs { BrowserTab, css, role }
import ./playing { current_beat, errand_after }

with test_tabs

fn shows_sign(tab: BrowserTab) -> Bool {
  tab.texts(role(:alert)).has("Your latest work isn’t saved on this device.")
}

fn dismiss_all(tab: BrowserTab) {
  while tab.count(role(:button, "Dismiss")) > 0 { tab.click("Dismiss") }
}

test "the sign that work isn't saved stays through later moves, and goes once it's saved" {
  tab = errand_after(2)
  tab.set_storage_full(true)
  expect not shows_sign(tab)
  tab.click("Indigo to D5")
  dismiss_all(tab)
  tab.click("Indigo to D9")
  expect shows_sign(tab)
  tab.set_storage_full(false)
  tab.click("Saffron to F5")
  expect tab.texts(role(:alert)) == []
  tab.reload()
  expect current_beat(tab) == "6"
}
