// The canvas. A clear button lies over each cell, for the pointer, the keys and screen readers.
import browser
import icons { Icon }
import ./aiming
import ./grid { Cell, Direction, cell_count, middle, neighbor }
import ./keys
import ./layout { canvas_size, margin }
import ./motion { scene_of }
import ./moves
import ./paint { paint, sharpness }
import ./playback
import ./result_card { ResultCard }
import ./scene { aimed, at_rest }
import ./shown
import ./watching
import ./wording { describe_stack }

pub view Board() {
  live scene = if playback.act is some(act) {
    scene_of(act, playback.progress, shown.game.puzzle.order)
  } else if shown.preview is some(outcome) {
    aimed(outcome.turn)
  } else {
    at_rest(shown.game.dune)
  }

  // A browser that restarts its graphics gives the canvas back blank.
  var times_restored = 0

  task repaint {
    restart on @scene, @times_restored

    await next_draw()
    pen = document.element("canvas#dune").get_context("2d") else return
    paint(pen, @scene)
  }

  <div class="board" class.playing={playback.act is not none}>
    <canvas
      id="dune"
      width={canvas_size * sharpness}
      height={canvas_size * sharpness}
      aria-hidden="true"
      on.mount={element.on_contextrestored(_ => @times_restored += 1)}
    ></canvas>
    <Cells/>
    if not watching.is_on {
      if shown.game.drops.is_empty() and aiming.aim is none {
        <p class="welcome">"Drop a letter anywhere. Stacks of four topple, and words boom."</p>
      }
      if shown.game.is_over() and playback.act is none { <ResultCard/> }
    }
  </div>
}

view Cells() {
  // Tab stops at this one cell, and the arrow keys reach the rest.
  var tab_stop: Cell = middle

  fn step(cell: Cell, direction: Direction) {
    from = aiming.aim?.cell else cell
    next = neighbor(from, direction) else from
    aiming.point_at(next)
    Window.focus("cell-{next}")
  }

  <div
    class="cells"
    role="group"
    aria-label="The dune"
    style.inset="{100.0 * margin / canvas_size}%"
    on.pointerleave={if is_mouse(event) { aiming.stop() }}
  >
    for cell in 0..cell_count {
      <button
        id="cell-{cell}"
        class="plain"
        tabindex={if cell == @tab_stop { 0 } else { -1 }}
        aria-label={describe_stack(shown.game.dune, cell)}
        on.click={moves.press_stack(cell)}
        on.pointermove={if is_mouse(event) { aiming.point_at(cell) }}
        on.focus={@tab_stop = cell}
        on.keyup.tab={aiming.point_at(cell)}
        on.keydown={keys.guard_stack(event)}
        on.keydown.escape={aiming.stop()}
        on.keydown.up.prevent={step(cell, :north)}
        on.keydown.right.prevent={step(cell, :east)}
        on.keydown.down.prevent={step(cell, :south)}
        on.keydown.left.prevent={step(cell, :west)}
      >
        if shown.hint == :drop_on(cell) {
          <span class="tracks"><Icon name={icons.paw_print}/></span>
        }
      </button>
    }
  </div>
}

fn is_mouse(event: PointerEvent) -> Bool { not event.touch and not event.pen }
