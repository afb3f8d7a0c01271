// The hint that's up, and the mark that a hint leaves on its dune.
import ./hints { hint_for }
import ./session

// A hint follows the game for as long as it's up, such as through any Undo that it asks for.
var is_up = false

live next = hint_for(session.dealt.trail, session.game.drops)
pub live is_available = @next is not none
pub live hint = if @is_up { @next } else { none }

pub fn ask() {
  if not @is_available { return }
  @is_up = true
  note_hint()
}

pub fn stop() { @is_up = false }

pub fn note_hint() { session.change_record(it => it.note_hint()) }
