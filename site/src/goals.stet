// Each dune has three goals, and each is worth a star.
import json { Json }
import ./scoring { Find, total_of }

pub const words_wanted = 5

pub type Goal = buried | words | par
pub Goal is Json

pub fn Goal.is_met(self, finds: [Find], par: Int) -> Bool {
  match self {
    :buried => finds.any(find => find.is_buried)
    :words => finds.size >= words_wanted
    :par => total_of(finds) >= par
  }
}

pub fn goals_met(finds: [Find], par: Int) -> List<Goal> {
  claim every goal: Goal { result.has(goal) == goal.is_met(finds, par) }

  Goal.all.filter(goal => goal.is_met(finds, par))
}

test "a goal is met on reaching its number, and not before" {
  find = Find { text: "FOX", round: 1, is_buried: false, points: 10 }
  expect goals_met(List.filled(4, find), 41).is_empty()
  expect goals_met(List.filled(4, find), 40) == [:par]
  expect goals_met(List.filled(5, find), 51) == [:words]
  expect goals_met([Find { ..find, is_buried: true }], 11) == [:buried]
}
