import icons { Icon }
import ./session

pub view Controls() {
  live is_fresh = session.game.drops.is_empty()

  <div class="controls">
    <button disabled={@is_fresh} on.click={session.undo()}>
      <Icon name={icons.undo_2}/>"Undo"
    </button>
    <button disabled={@is_fresh} on.click={session.start_over()}>
      <Icon name={icons.rotate_ccw}/>"Reset"
    </button>
  </div>
}
