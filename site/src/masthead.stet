// The title, and the choice of dune.
import widgets/tabs
import ./day { Stage }
import ./session
import ./stars { StarRow }

pub view Masthead() {
  <header>
    <hgroup><h1>"The Booming Dune"</h1></hgroup>
    <tabs.Tabs
      id="stages"
      class="stages"
      aria-label="Dunes"
      items={Stage.all}
      selected={session.stage}
      on.select={session.open_stage(value)}
    >
      view label(stage) {
        {stage.title}
        <StarRow record={session.shown_progress.record(session.day, stage)}/>
      }
    </tabs.Tabs>
  </header>
}
