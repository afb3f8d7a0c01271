// The shortcuts, the guard against a key too many, and where the focus goes when its button does.
// The arrows, which only work on the dune, are in board.stet.
import widgets/shortcuts { Command }
import ./aiming
import ./grid { middle }
import ./help
import ./moves
import ./sound
import ./watching

type Shortcut = undo | reset | hint | finish | close_replay | sound | help

const commands: List<Command<Shortcut>> = [
  Command { id: :undo, label: "Undo", keys: "u" },
  Command { id: :reset, label: "Reset", keys: "r" },
  Command { id: :hint, label: "Hint", keys: "h" },
  Command { id: :finish, label: "Finish", keys: "f" },
  Command { id: :close_replay, label: "Close a replay", keys: "escape" },
  Command { id: :sound, label: "Sound on or off", keys: "m" },
  Command { id: :help, label: "How to play", keys: "?" },
]

var listener = shortcuts.Listener()

pub fn run_shortcut(event: KeyEvent) {
  match @listener.press(event, commands) else return {
    :undo => if not is_held(event) { moves.use(:undo) }
    :reset => moves.use(:reset)
    :hint => moves.use(:hint)
    :finish => moves.use(:finish)
    :close_replay => close_replay()
    :sound => sound.toggle()
    :help => help.open()
  }
}

pub view ShortcutList() {
  <shortcuts.Sheet commands={commands}/>
}

// After a Reset, a key too many could lose the game that Undo would bring back. A drop would end
// the offer, and a held Undo would bring the game back and then take it apart, drop by drop. So a
// key that's held on a stack or on Undo counts as one press, as does U.
fn is_held(event: KeyEvent) -> Bool { event.repeat }

pub fn guard_undo(event: KeyEvent) {
  if is_held(event) { event.prevent_default() }
}

pub fn guard_stack(event: KeyEvent) {
  if event.key is "Enter" | " " and (is_held(event) or hold_off_drops.running) {
    event.prevent_default()
  }
}

// Try again puts the focus and the aim on a stack, where a second press of its key would drop.
pub fn guard_try_again(event: PointerEvent) {
  if is_by_key(event) { hold_off_drops() }
}

action hold_off_drops() {
  restart if running

  await sleep(500ms)
}

// A button that's pressed with a key gets a click too, but one that counts no clicks.
fn is_by_key(event: PointerEvent) -> Bool { event.click_count == 0 }

// For a button that's about to go, or to be disabled. If a key pressed it, the aim goes with the
// focus.
pub fn return_to_dune(event: PointerEvent) {
  Window.focus("cell-{middle}")
  if is_by_key(event) { aiming.point_at(middle) } else { aiming.stop() }
}

// The focus goes back to the button that opened the replay.
pub fn close_replay() {
  was_mine = watching.replay?.is_mine else return
  watching.stop_watching()
  Window.focus(if was_mine { "watch-best" } else { "watch-friend" })
}
