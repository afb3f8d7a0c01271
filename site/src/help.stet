// How to play.
import widgets/dialog
import ./deal { hand_size }
import ./scoring { base_points, buried_bonus }

var is_open = false

pub fn open() { @is_open = true }

pub view Help(shortcut_list: view()) {
  if @is_open {
    <dialog.Dialog class="help" aria-label="How to play" on.close={@is_open = false}>
      <h2 tabindex="-1" autofocus>"How to play"</h2>
      <Steps/>
      <p class="points">
        "Words of 3, 4 and 5 letters score {base_points(3)}, {base_points(4)} and {base_points(5)}, "
        "plus 1 for each topple that the drop caused. The first echo counts double, the next triple, "
        "and so on. The buried word adds {buried_bonus}. A fox has played each dune before you. Look "
        "further ahead than it did, and you may beat its score."
      </p>
      <Buttons/>
      <details>
        <summary>"Keys"</summary>
        <p>
          "Tab to the dune, aim with the arrow keys, and drop with Enter or Space. "
          "In a replay, Enter presses Next drop, and Tab reaches the other buttons."
        </p>
        shortcut_list()
      </details>
      <button class="primary" on.click={@is_open = false}>"Play"</button>
    </dialog.Dialog>
  }
}

view Buttons() {
  <p class="about-button">
    <b>"Finish "</b>
    "puts your last letters away, and brings up the result card with the score that you have. Each "
    "goes on the lowest stack where it makes no word, and Undo takes them back one at a time."
  </p>
  <p class="about-button">
    <b>"Watch best "</b>
    "replays your best game on a dune. Step through it with Next drop and Back. Close returns to "
    "your game, and Play from here makes the drops so far your game."
  </p>
  <p class="about-button">
    <b>"Challenge a friend "</b>
    "copies a link to your best game. Open a friend's link to see the score to beat. Watching "
    "their drops counts as a hint, unless you have all three stars."
  </p>
}

view Steps() {
  <ol>
    <li>
      <div class="sketch pile" aria-hidden="true">
        <span class="tile">"S"</span><span class="tile">"A"</span><span class="tile">"N"</span>
      </div>
      <p>
        <b>"Drop. "</b>
        "You have {hand_size} letters, and each can go on any stack. Only a stack's top letter counts."
      </p>
    </li>
    <li>
      <div class="sketch burst" aria-hidden="true">
        for arrow in ["↑", "←", "→", "↓"] { <span class="tile">{arrow}</span> }
      </div>
      <p>
        <b>"Topple. "</b>
        "A stack of four sends one letter to each neighbor, from the top down, in the dune's topple order. That can set off an avalanche."
      </p>
    </li>
    <li>
      <div class="sketch word" aria-hidden="true">
        for letter in ["H", "U", "M"] { <span class="tile">{letter}</span> }
      </div>
      <p>
        <b>"Boom. "</b>
        "Once all is still, a row or column that shows a word booms, and all of its top letters blow away. If that uncovers another word, it's an echo."
      </p>
    </li>
    <li>
      <div class="sketch" aria-hidden="true">
        for letter in ["G", "E", "M"] { <span class="tile gem">{letter}</span> }
      </div>
      <p>
        <b>"Dig. "</b>
        "Five gems carry the buried word's letters, though plain tiles count too, and there's always a way to boom it. Undo as often as you like. Straight after Reset or Try again, Undo brings back all of your drops."
      </p>
    </li>
  </ol>
}
