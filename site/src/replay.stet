// Flies a solved puzzle's whole flight again, slowly enough to read what the turtle says.
import ./geese
import ./news

pub action watch() {
  restart if running

  news.clear()
  for number in 0..=geese.end {
    geese.rewind_to(number)
    await sleep(2s)
  }

  geese.rewind_to(none)
}
