// Undo, Reset, Hint and Finish.
import icons { Icon }
import ./grid { name_of }
import ./hints { Hint }
import ./keys
import ./moves
import ./shown

pub view Controls() {
  <div class="controls">
    <button
      disabled={not moves.is_enabled(:undo)}
      on.click={moves.use(:undo)}
      on.keydown.enter={keys.guard_undo(event)}
    >
      <Icon name={icons.undo_2}/>"Undo"
    </button>
    <button disabled={not moves.is_enabled(:reset)} on.click={moves.use(:reset)}>
      <Icon name={icons.rotate_ccw}/>"Reset"
    </button>
    <button disabled={not moves.is_enabled(:hint)} on.click={moves.use(:hint)}>
      <Icon name={icons.paw_print}/>"Hint"
    </button>
    <button
      disabled={not moves.is_enabled(:finish)}
      on.click={
        moves.use(:finish)
        keys.return_to_dune(event)
      }
    >
      <Icon name={icons.flag}/>"Finish"
    </button>
    <div role="status">
      if shown.hint is some(hint) { <p class="hint">{advice(hint)}</p> }
    </div>
  </div>
}

fn advice(hint: Hint) -> Text {
  match hint {
    :drop_on(cell) => "A fox's tracks lead to {name_of(cell)}."
    :undo(drops) => "Undo {drops.with_noun("drop", "drops")} to pick up the fox's tracks."
  }
}
