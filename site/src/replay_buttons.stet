// The buttons that open a replay, and those that work it.
import ./challenge { ChallengeButton }
import ./keys
import ./moves
import ./replay { Replay }
import ./shown
import ./watching

pub view WatchBest() {
  if shown.best_game is not none {
    <button id="watch-best" class="watch-best" on.click={watch_best()}>"Watch best"</button>
  }
}

fn watch_best() {
  watching.watch_best()
  Window.focus("next-drop")
}

pub view Friend() {
  if shown.friends_score is some(score) {
    <div class="friend">
      <p>"Your friend scored {score}"</p>
      <button id="watch-friend" on.click={watch_friend()}>
        if shown.record.is_hint_free() { "Watch" } else { "Watch (counts as a hint)" }
      </button>
    </div>
  }
}

fn watch_friend() {
  watching.watch_friend()
  Window.focus("next-drop")
}

// These don't take the place of Undo, Reset and Hint, or a double click on Close would press one.
pub view ReplayControls(replay: Replay) {
  // At either end a button is disabled, and can't keep the focus. It goes to the count, so that one
  // Enter too many does nothing.
  fn mind_focus() {
    if watching.replay is some(now) and not (0 < now.count < now.drops.size) {
      Window.focus("replay-count")
    }
  }

  <div class="replay" role="group" aria-label="Replay">
    <div class="caption">
      <b>
        if replay.is_mine { "Your best game" } else { "Your friend's game" }
      </b>
      <p id="replay-count" role="status" tabindex="-1">
        "Drop {replay.count} of {replay.drops.size}"
      </p>
    </div>
    <button
      disabled={replay.count == 0}
      on.click={
        watching.step_back()
        mind_focus()
      }
    >
      "Back"
    </button>
    <button
      id="next-drop"
      class="primary"
      disabled={replay.next_cell() is none}
      on.click={
        watching.step_on()
        mind_focus()
      }
    >
      "Next drop"
    </button>
    <button on.click={keys.close_replay()}>"Close"</button>
    if replay.is_mine {
      <div class="mine">
        <button
          disabled={replay.count == 0}
          on.click={
            moves.play_from_here()
            keys.return_to_dune(event)
          }
        >
          "Play from here"
        </button>
        <ChallengeButton class="challenge"/>
      </div>
    }
  </div>
}
