// A game as it's written in a link, such as 60-dawn-xmaxg.
import time { Date }
import ./day { Stage, number_of }
import ./grid { Cell }

pub data Link { day: Date, stage: Stage, drops: List<Cell> }

// The letters a to y name the cells in reading order.
pub fn Link.code(self) -> Text {
  var letters = ""
  for cell in @drops { letters.push(u8('a' + cell)) }
  "{number_of(@day)}-{@stage.name}-{letters}"
}
