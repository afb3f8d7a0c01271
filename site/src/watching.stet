// The replay that's open. The player's own game waits in session.stet meanwhile.
import ./acts { acts_of }
import ./aiming
import ./game { Game }
import ./hinting { note_hint }
import ./invitation
import ./playback
import ./replay { Replay }
import ./session

pub var replay: Replay? = none
pub live is_on = @replay is not none

pub live game: Game? = if @replay is some(replay) {
  Game.replay(session.dealt.puzzle, replay.drops_so_far())
} else {
  none
}

pub fn watch_best() {
  claim never uses Storage.set

  // A drop that's still playing out may have made a better game than the one that's shown.
  drops = session.record.best_game(session.dealt.puzzle) else return
  watch(Replay(drops, true))
}

pub fn watch_friend() {
  claim never uses Storage.set except [note_hint]

  watch(Replay(invitation.drops_on(session.day, session.stage) else return, false))
  note_hint()
}

fn watch(chosen: Replay) {
  playback.skip()
  aiming.stop()
  @replay = chosen
}

pub fn step_on() {
  claim never uses Storage.set

  outcome = @game?.preview(@replay?.next_cell() else return) else return
  if edit @replay is some(replay) { replay.step_on() }
  playback.perform(acts_of(outcome), :replay)
}

pub fn step_back() {
  claim never uses Storage.set

  playback.skip()
  if edit @replay is some(replay) { replay.step_back() }
}

pub fn stop_watching() {
  claim never uses Storage.set

  playback.skip()
  @replay = none
}
