// The card that lies over the dune once the last letter has been played out.
import icons { Icon }
import ./calendar
import ./challenge { ChallengeButton }
import ./keys
import ./moves
import ./report { share_text, streak }
import ./session
import ./shown
import ./stars { StarRow }

pub view ResultCard() {
  live days = streak(shown.progress, session.day)

  // The card comes up under the pointer. Until it has faded in, a click was meant for the dune.
  var is_arriving = true

  task arrive {
    await sleep(500ms)
    @is_arriving = false
  }

  <div class="veil" class.arriving={@is_arriving}>
    <section class="panel result-card" aria-label="Result">
      <h2>"{session.stage.title} is over"</h2>
      <div class="earned-here"><StarRow record={shown.record}/></div>
      <strong>"{shown.game.score()} points"</strong>
      <p>{verdict(shown.game.score(), session.dealt.par)}</p>
      if shown.friends_score is some(theirs) {
        <p>{comparison(shown.game.score(), theirs)}</p>
      }
      if not shown.game.has_found_buried() {
        <p>"{session.dealt.puzzle.buried} stayed buried this time."</p>
      }
      if @days > 1 {
        <p class="streak">"That's {@days} days in a row with a star."</p>
      }
      <Onward/>
    </section>
  </div>
}

fn verdict(score: Int, par: Int) -> Text {
  if score > par {
    "You outfoxed the fox by {score - par}."
  } else if score == par {
    "You matched the fox."
  } else {
    "The fox scored {par - score} more."
  }
}

fn comparison(score: Int, theirs: Int) -> Text {
  if score > theirs {
    "You beat your friend by {score - theirs}."
  } else if score == theirs {
    "You tied with your friend."
  } else {
    "Your friend scored {theirs - score} more."
  }
}

view Onward() {
  <div class="onward">
    if session.stage.next() is some(next) {
      <button
        class="primary"
        on.click={
          moves.open_stage(next)
          keys.return_to_dune(event)
        }
      >
        "On to {next.title}"<Icon name={icons.arrow_right}/>
      </button>
    } else if session.day == calendar.today {
      <p>"The wind brings three new dunes at midnight."</p>
    }
    <button
      on.click={
        moves.use(:reset)
        keys.return_to_dune(event)
        keys.guard_try_again(event)
      }
    >
      "Try again"
    </button>
    <button on.click={copy_result()}>"Copy result"</button>
    <ChallengeButton class="challenge"/>
  </div>
}

fn copy_result() {
  challenge.copy_out(share_text(shown.progress, session.day), "Copied, with no spoilers.")
}
