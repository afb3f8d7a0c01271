// The canvas. A clear button lies over each cell, for the pointer, the keys and screen readers.
import browser
import ./grid { cell_count, name_of }
import ./layout { canvas_size, margin }
import ./motion { scene_of }
import ./playback
import ./paint { paint, sharpness }
import ./scene { at_rest }
import ./session
import ./wording { describe_stack }

pub view Board() {
  live scene = if playback.act is some(act) {
    scene_of(act, playback.progress, session.game.puzzle.order)
  } else {
    at_rest(session.game.dune)
  }

  task repaint {
    restart on @scene

    await next_draw()
    pen = document.element("canvas#dune").get_context("2d") else return
    paint(pen, @scene)
  }

  <div class="board" class.playing={playback.act is not none}>
    <canvas
      id="dune"
      width={canvas_size * sharpness}
      height={canvas_size * sharpness}
      aria-hidden="true"
    ></canvas>
    <div
      class="cells"
      role="group"
      aria-label="The dune"
      style.inset="{100.0 * margin / canvas_size}%"
    >
      for cell in 0..cell_count {
        <button
          id="cell-{cell}"
          class="plain"
          aria-label={describe_stack(session.game.dune, cell)}
          on.click={session.drop(cell)}
        ></button>
      }
    </div>
  </div>
}
