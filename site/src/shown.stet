// What the views show. That's the replay's game while one is open, and otherwise the player's own.
// The panels keep pace with the playback, so that they don't give away how a drop ends.
import ./aiming
import ./game { score_of }
import ./hinting
import ./invitation
import ./playback
import ./progress { Progress }
import ./saved
import ./session
import ./watching

pub live game = watching.game else session.game
pub live hint = if watching.is_on { none } else { hinting.hint }

live previewed_cell = if watching.replay is some(replay) {
  replay.next_cell()
} else {
  aiming.aim?.cell
}

pub live preview = if playback.act is none and @previewed_cell is some(cell) {
  @game.preview(cell)
} else {
  none
}

pub live dune = playback.act?.before else @game.dune
pub live drop_count = @game.drops.size - if playback.act is none { 0 } else { 1 }
pub live finds = @game.finds[..@game.finds.size - (playback.act?.words_to_come else 0)]

// A drop is saved at once, but its Best and stars don't show until it has played out.
var progress_before_drop = Progress {}

pub fn note_progress_before_drop() { @progress_before_drop = saved.progress }

pub live progress = if playback.is_own_drop { @progress_before_drop } else { saved.progress }
pub live record = @progress.record(session.day, session.stage)
pub live best_game = @record.best_game(session.dealt.puzzle)

live friends_drops = invitation.drops_on(session.day, session.stage)
pub live friends_score = @friends_drops.map(drops => score_of(session.dealt.puzzle, drops))
