// The dune that's open, and the player's own game on it.
import time { Date }
import ./calendar
import ./day { Stage }
import ./deal { deal }
import ./game { Game }
import ./goals { goals_met }
import ./invitation
import ./progress { Record }
import ./saved

pub var day = invitation.link?.day else calendar.today
pub var stage = invitation.link?.stage else saved.progress.latest_stage(@day)

pub live dealt = deal(@day, @stage)
pub live record = saved.progress.record(@day, @stage)
pub live game = Game.replay(@dealt.puzzle, @record.drops)

pub fn open(chosen_day: Date, chosen_stage: Stage) {
  @day = chosen_day
  @stage = chosen_stage
}

pub fn change_record(make_change: pure fn(edit Record)) {
  saved.change(@day, @stage, @dealt.puzzle, make_change)
}

// Makes `played` the game under way, with any Best and stars that it has earned.
pub fn save_game(played: Game) {
  met = goals_met(played.finds, @dealt.par)
  change_record(it => it.update(played.puzzle, played.drops, met))
}
