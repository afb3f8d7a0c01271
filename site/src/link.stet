// A game as it's written in a link, such as 60-dawn-xmaxg.
import time { Date }
import ./day { Stage, first_day, number_of }
import ./deal { hand_size }
import ./grid { Cell }

pub data Link { day: Date, stage: Stage, drops: List<Cell> }

// The letters a to y name the cells in reading order.
pub fn Link.code(self) -> Text {
  var letters = ""
  for cell in @drops { letters.push(u8('a' + cell)) }
  "{number_of(@day)}-{@stage.name}-{letters}"
}

pub table Refusal | message: Str {
  no_game         | "That link doesn't hold a game."
  too_early       | "That dune hasn't come yet."
}

// Fails with a Refusal.
pub fn read_link(code: Str, today: Date) -> Link {
  claim if succeeds {
    first_day <= result.day <= today and 1 <= result.drops.size <= hand_size
  }

  (number, some(rest)) = code.cut('-') else fail Refusal.no_game
  (name, some(letters)) = rest.cut('-') else fail Refusal.no_game
  stage = Stage.from_name(name) else fail Refusal.no_game
  if not is_day_number(number) or not are_cells(letters) { fail Refusal.no_game }

  // A number that's too large for any date is still to come.
  day = day_numbered(number) else fail Refusal.too_early
  if day > today { fail Refusal.too_early }
  Link { day, stage, drops: letters.bytes.map(letter => Cell(letter - 'a')) }
}

fn is_day_number(text: Str) -> Bool {
  not text.is_empty() and text[0] != '0' and text.bytes.all(digit => digit.is_digit())
}

fn are_cells(letters: Str) -> Bool {
  1 <= letters.size <= hand_size and letters.bytes.all(letter => letter is 'a'..='y')
}

fn day_numbered(number: Str) -> Date? { first_day.plus_days((try number.to_int()) - 1) }
