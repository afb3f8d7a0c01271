// The letters that are still to drop, and the order in which a stack sends its own.
import ./dune { Tile }
import ./grid { Order }
import ./shown
import ./wording { describe_tile }

const ordinals = ["Top", "2nd", "3rd", "4th"]

pub view Hand() {
  live used = shown.game.drops.size

  <section class="panel hand">
    <div>
      <h2>
        if shown.game.is_over() { "No letters left" } else { "Next to drop" }
      </h2>
      <ol aria-label="Letters to drop">
        for at, tile in shown.game.puzzle.hand key at {
          if at >= @used {
            <li
              class="tile"
              class.next={at == @used}
              class.gem={tile.is_gem}
              aria-label={describe_tile(tile)}
            >
              "{tile.letter}"
            </li>
          }
        }
        for _ in 0..@used { <li class="spent" aria-hidden="true"></li> }
      </ol>
    </div>
    <div>
      <h2>"Topple order"</h2>
      <Wind order={shown.game.puzzle.order}/>
    </div>
  </section>
}

view Wind(order: Order) {
  <ol class="wind" aria-label="Topple order">
    for turn, direction in order key turn {
      <li>
        <small>{ordinals[turn]}</small>
        <span role="img" aria-label={direction.name}>{direction.arrow}</span>
      </li>
    }
  </ol>
}
