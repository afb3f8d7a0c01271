// The panel with the score, the three goals, and the buttons for replays.
import ./clue { clue_for }
import ./goals { Goal, words_wanted }
import ./replay_buttons { Friend, ReplayControls, WatchBest }
import ./scoring { total_of }
import ./session
import ./shown
import ./stars { Star }
import ./watching
import ./wording { describe_line }

pub view Scoreboard() {
  live finds = shown.finds
  live record = shown.record

  <section class="panel scoreboard">
    <Friend/>
    <div class="score">
      <h2>"Score"</h2>
      <strong>"{total_of(@finds)}"</strong>
      if @record.best > 0 { <small>"Best {@record.best}"</small> }
      <WatchBest/>
    </div>
    if watching.replay is some(replay) { <ReplayControls replay={replay}/> }
    <ul aria-label="Goals">
      for goal in Goal.all {
        <li>
          <Star is_earned={@record.stars.has(goal)}/>
          match goal {
            :buried => <BuriedWord/>
            :words => <span>
              "Boom {words_wanted} words " <small>"({@finds.size} so far)"</small>
            </span>
            :par => <span>"Match the fox's {session.dealt.par}"</span>
          }
        </li>
      }
    </ul>
  </section>
}

view BuriedWord() {
  live word = session.dealt.puzzle.buried

  <span class="buried">
    "Boom the buried word"
    <span class="gems" role="img" aria-label={@word}>
      for at in 0..@word.size { <span class="tile gem">{@word[at..at + 1]}</span> }
    </span>
    <small class="clue">{clue_text()}</small>
  </span>
}

fn clue_text() -> Text {
  opening = if session.stage.depth == 1 { "drop" } else { "{session.stage.depth} drops" }
  lead = if shown.drop_count < session.stage.depth { "Your" } else { "Reset, and your" }
  match clue_for(session.dealt.puzzle, shown.dune, shown.finds) {
    :has_all_gems => "{lead} first {opening} can do it, in {describe_line(session.dealt.site)}."
    :needs_plain_tile => "A gem is gone. A plain tile will do."
    :out_of_reach => "A gem is gone, and there's no spare."
    :uncovered => "Uncovered!"
  }
}
