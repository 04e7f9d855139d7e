// Which puzzle is open. The address says, as in "?level=errand&seed=7", and with no seed it's
// today's.
import browser
import router
import time
import ./logbook { Edition }
import ./setter { Level }

// A date's seed has eight digits, so one that's drawn from below this is never a day's.
const random_seeds = 1_000_000

var today = todays_seed()

// What an address with no seed opens. Midnight doesn't change it, since the player may be thinking.
var default_seed = todays_seed()

// It looks on every hour, since one long sleep would run late on a device that had been shut.
task follow_date {
  loop {
    await sleep(1h - Duration.from_ms(local_time().ms().floor_mod(1h.ms())))
    @today = todays_seed()
  }
}

live given_seed = router.query("seed")?.to_int()
pub live has_seed = @given_seed is not none

pub live edition = Edition {
  level: Level.from_name(router.query("level") else "") else :hop,
  seed: @given_seed else @default_seed,
}

pub live is_today = @edition.seed == @today

fn local_time() -> Moment { Clock.now() + 1m * Window.utc_offset_minutes() }

// The player's own date, as in 20270108.
fn todays_seed() -> Int {
  date = time.date(local_time())
  date.year * 10_000 + date.month * 100 + date.day
}

// The address of this seed's puzzle at another level.
pub fn of_level(level: Level) -> Href {
  seed = @given_seed else return "?level={level.name}"
  "?level={level.name}&seed={seed}"
}

pub fn open_random() {
  router.push("?level={@edition.level.name}&seed={Random.below(random_seeds)}")
}

// The page may have been open since yesterday.
pub fn open_today() {
  @today = todays_seed()
  @default_seed = @today
  if not @is_today { router.push("?level={@edition.level.name}") }
}

// Makes the address open this same puzzle on any day.
pub fn add_seed() {
  router.replace("?level={@edition.level.name}&seed={@edition.seed}")
}

// A whole address that opens this puzzle on any day.
pub fn link() -> Text {
  page = "{window.location.origin}{window.location.pathname}"
  "{page}?level={@edition.level.name}&seed={@edition.seed}"
}
