// The preview: what the dune would look like after the drop that's being aimed.
import ./aiming
import ./dune { Dune }
import ./game { Outcome }
import ./grid { cell_count, name_of }
import ./reading { Word }
import ./shown
import ./tally { FindList }
import ./watching
import ./wording { summary_of }

pub view Mirage() {
  <section class="panel mirage">
    <div class="pictures" class.idle={shown.preview is none} aria-hidden="true">
      if shown.preview is some(outcome) {
        turn = outcome.turn
        <Miniature
          class="settled"
          caption="It settles"
          dune={turn.settled()}
          earlier={turn.before}
          words={turn.first_words()}
        />
        <Miniature
          class="final"
          caption={if turn.booms.is_empty() { "No boom" } else { "After the boom" }}
          dune={turn.after}
          earlier={turn.settled()}
        />
      } else {
        <Miniature caption="It settles"/>
        <Miniature caption="After the boom"/>
      }
    </div>
    <div class="reading" role="status">
      if shown.preview is some(outcome) {
        <Forecast outcome={outcome}/>
      } else {
        <h2>"Mirage"</h2>
        if watching.replay is some(replay) {
          <p>
            if replay.next_cell() is none {
              "That's the replay's last drop."
            } else {
              "The replay's next drop will show here."
            }
          </p>
        } else if shown.game.is_over() {
          <p>"Undo a drop to try another way."</p>
        } else {
          <p>
            "Point at a stack, or tap it, to preview a drop. A stack of three is ready to topple."
          </p>
        }
      }
    </div>
  </section>
}

view Forecast(outcome: Outcome) {
  <h2>"Mirage: {outcome.turn.tile.letter} on {name_of(outcome.turn.cell)}"</h2>
  <p class="summary">{summary_of(outcome)}</p>
  <FindList finds={outcome.finds} is_brief={true}/>
  if aiming.aim?.is_tapped == true { <p class="again">"Tap it again to drop."</p> }
}

// Shows the top letters. Those that are the same as `earlier` are faded.
view Miniature(
  caption: Str,
  dune: Dune? = none,
  earlier: Dune? = none,
  words: [Word] = [],
  ...figure,
) {
  <figure ...>
    <div class="stacks">
      for cell in 0..cell_count {
        if dune is some(pictured) and pictured.top(cell) is some(top) {
          <span
            class="tile height-{pictured.stacks[cell].size}"
            class.gem={top.is_gem}
            class.same={earlier?.stacks[cell] == pictured.stacks[cell]}
            class.word={words.any(word => word.covers(cell))}
          >
            "{top.letter}"
          </span>
        } else {
          <span class="bare"></span>
        }
      }
    </div>
    <figcaption>{caption}</figcaption>
  </figure>
}
