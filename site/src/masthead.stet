// The title, and the choice of day and dune.
import icons { Icon }
import locale
import widgets/tabs
import ./calendar
import ./day { Stage, first_day, number_of }
import ./help
import ./moves
import ./session
import ./shown
import ./sound
import ./stars { StarRow }

pub view Masthead() {
  <header>
    <hgroup><h1>"The Booming Dune"</h1><Days/></hgroup>
    <tabs.Tabs
      id="stages"
      class="stages"
      aria-label="Dunes"
      items={Stage.all}
      selected={session.stage}
      on.select={moves.open_stage(value)}
    >
      view label(stage) {
        {stage.title}
        <StarRow record={shown.progress.record(session.day, stage)}/>
      }
    </tabs.Tabs>
    <div class="tools">
      <button
        aria-label={if sound.is_on { "Turn sound off" } else { "Turn sound on" }}
        on.click={sound.toggle()}
      >
        <Icon name={if sound.is_on { icons.volume_2 } else { icons.volume_x }}/>
      </button>
      <button aria-label="How to play" on.click={help.open()}>
        <Icon name={icons.circle_help}/><span class="wide-only">"How to play"</span>
      </button>
    </div>
  </header>
}

view Days() {
  // If the clock has been set back, the open day may be later than today.
  fn step(days: Int) {
    if session.day.plus_days(days) is some(day) { moves.open_day(min(day, calendar.today)) }
  }

  <div class="days">
    <button
      class="plain"
      aria-label="Previous day"
      disabled={session.day <= first_day}
      on.click={step(-1)}
    >
      <Icon name={icons.chevron_left}/>
    </button>
    <span class="date">
      "No. {number_of(session.day)} · "<span>{locale.date(session.day)}</span>
    </span>
    <button
      class="plain"
      aria-label="Next day"
      disabled={session.day >= calendar.today}
      on.click={step(1)}
    >
      <Icon name={icons.chevron_right}/>
    </button>
    if session.day != calendar.today {
      <button class="plain today" on.click={moves.open_day(calendar.today)}>"Today"</button>
    }
  </div>
}
