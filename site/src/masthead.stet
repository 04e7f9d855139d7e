// The top of the page, where a puzzle is chosen.
import icons { Icon }
import widgets/menus
import ./address
import ./help { Help }
import ./logbook { Edition }
import ./saving
import ./setter { Level }

pub view Masthead() {
  var shows_help = false

  <header>
    <div class="title">
      <h1>"Two Geese " <em>"and a"</em> " Stick"</h1>
      if saving.has_unsaved_work {
        <p class="unsaved" role="alert">
          <Icon name={icons.triangle_alert}/>
          <span>"Your latest work isn’t saved on this device."</span>
        </p>
      }
    </div>
    <div class="unfolded"><LevelsAndTools on.help={@shows_help = true}/></div>
    <div class="folded">
      <menus.Popover
        aria-label="{address.edition.level.title}: levels and more"
        popup_label="Levels and more"
      >
        view label() { {address.edition.level.title} <Icon name={icons.menu}/> }
        <div class="menu" role="presentation" on.click={menus.close_popover()}>
          <LevelsAndTools on.help={@shows_help = true}/>
        </div>
      </menus.Popover>
    </div>
  </header>
  if @shows_help { <Help on.close={@shows_help = false}/> }
}

// A small phone has these one tap away.
view LevelsAndTools(on.help) {
  <nav aria-label="Levels">
    for level in Level.all { <LevelLink level={level}/> }
  </nav>
  <div class="tools">
    <button class="ghost" aria-pressed={address.is_today} on.click={address.open_today()}>
      <Icon name={icons.calendar_days}/><span>"Today"</span>
    </button>
    <button class="ghost" on.click={address.open_random()}>
      <Icon name={icons.dices}/><span>"New map"</span>
    </button>
    <button class="ghost" on.click={on.help()}>
      <Icon name={icons.circle_question_mark}/><span>"How to play"</span>
    </button>
  </div>
}

view LevelLink(level: Level) {
  // These are kept apart, so that a move at one level doesn't set the others' puzzles again.
  live edition = Edition { ..address.edition, level }
  live notes = saving.book.notes_on(@edition)
  live is_solved = @edition.is_solved_by(@notes)

  <a
    href={address.of_level(level)}
    aria-label="{level.title}{if @is_solved { ", solved" } else { "" }}"
    aria-current={if level == address.edition.level { "page" }}
  >
    {level.title}
    <small>
      if @is_solved { "✓ solved" } else { "{level.beats} beats" }
    </small>
  </a>
}
