// Undo, Reset, Hint and Finish.
import icons { Icon }
import ./board { return_to_dune }
import ./grid { name_of }
import ./hints { Hint }
import ./session

pub view Controls() {
  live is_watching = session.replay is not none

  <div class="controls">
    <button
      disabled={@is_watching or not session.can_undo}
      on.click={session.undo()}
      on.keydown.enter={if event.repeat { event.prevent_default() }}
    >
      <Icon name={icons.undo_2}/>"Undo"
    </button>
    <button
      disabled={@is_watching or session.game.drops.is_empty()}
      on.click={session.start_over()}
    >
      <Icon name={icons.rotate_ccw}/>"Reset"
    </button>
    <button
      disabled={@is_watching or session.game.drops == session.dealt.trail}
      on.click={session.ask_for_hint()}
    >
      <Icon name={icons.paw_print}/>"Hint"
    </button>
    <button
      disabled={not session.can_finish}
      on.click={
        session.finish()
        return_to_dune(event)
      }
    >
      <Icon name={icons.flag}/>"Finish"
    </button>
    <div role="status">
      if session.hint is some(hint) { <p class="hint">{advice(hint)}</p> }
    </div>
  </div>
}

fn advice(hint: Hint) -> Text {
  match hint {
    :drop_on(cell) => "A fox's tracks lead to {name_of(cell)}."
    :undo(drops) => "Undo {drops.with_noun("drop", "drops")} to pick up the fox's tracks."
  }
}
