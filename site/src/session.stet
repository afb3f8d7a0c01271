// The dune that's open, and the player's own game on it.
import time { Date }
import ./calendar
import ./day { Stage }
import ./deal { deal }
import ./game { Game }
import ./goals { goals_met }
import ./invitation
import ./playback
import ./progress { Record }
import ./reset_offer
import ./saved

pub var day = invitation.link?.day else calendar.today
pub var stage = invitation.link?.stage else saved.progress.latest_stage(@day)

pub live dealt = deal(@day, @stage)
pub live record = saved.progress.record(@day, @stage)
pub live game = Game.replay(@dealt.puzzle, @record.drops)

pub fn open(chosen_day: Date, chosen_stage: Stage) {
  @day = chosen_day
  @stage = chosen_stage
}

pub fn change_record(make_change: pure fn(edit Record)) {
  saved.change(@day, @stage, @dealt.puzzle, make_change)
}

// Makes `played` the game under way, with any Best and stars that it has earned.
pub fn save_game(played: Game) {
  met = goals_met(played.finds, @dealt.par)
  change_record(it => it.update(played.puzzle, played.drops, met))
}

pub fn follow_other_tab() {
  // What's being played out here may no longer lead to the saved game.
  if playback.is_own_drop { playback.skip() }
  reset_offer.end_if_played_since(@record)
}
