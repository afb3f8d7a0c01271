// A game as it's written in a link, such as 60-dawn-xmaxg.
import time { Date }
import ./day { Stage, first_day, number_of }
import ./deal { hand_size }
import ./grid { Cell }

pub data Link { day: Date, stage: Stage, drops: List<Cell> }

pub fn Link.code(self) -> Text { "{number_of(@day)}-{@stage.name}-{letters_of(@drops)}" }

// The letters a to y name the cells in reading order.
fn letters_of(drops: [Cell]) -> Text {
  claim result.size == drops.size
  claim every at in 0..drops.size { result[at] == 'a' + drops[at] }

  var letters = ""
  for cell in drops { letters.push(u8('a' + cell)) }
  letters
}

pub table Refusal | message: Str {
  no_game         | "That link doesn't hold a game."
  too_early       | "That dune hasn't come yet."
}

// Fails with a Refusal.
pub fn read_link(code: Str, today: Date) -> Link {
  claim if succeeds {
    first_day <= result.day <= today and 1 <= result.drops.size <= hand_size
  }

  (number, name, letters) = parts_of(code) else fail Refusal.no_game
  stage = Stage.from_name(name) else fail Refusal.no_game
  drops = cells_of(letters) else fail Refusal.no_game
  if not is_day_number(number) { fail Refusal.no_game }

  // A number that's too large for any date is still to come.
  day = day_numbered(number) else fail Refusal.too_early
  if day > today { fail Refusal.too_early }
  Link { day, stage, drops }
}

fn parts_of(code: Str) -> (Str, Str, Str)? {
  (number, some(rest)) = code.cut('-') else return none
  (name, some(letters)) = rest.cut('-') else return none
  (number, name, letters)
}

fn cells_of(letters: Str) -> List<Cell>? {
  if not (1 <= letters.size <= hand_size) { return none }
  if not letters.bytes.all(letter => letter is 'a'..='y') { return none }
  letters.bytes.map(letter => Cell(letter - 'a'))
}

fn is_day_number(text: Str) -> Bool {
  not text.is_empty() and text[0] != '0' and text.bytes.all(digit => digit.is_digit())
}

fn day_numbered(text: Str) -> Date? {
  claim if is_day_number(text) and result is some(day) { first_day <= day }

  number = try text.to_int()
  proof one_decimal(text.bytes)
  first_day.plus_days(number - 1)
}

proof fn day_reads_back(day: Date, text: Str) {
  require first_day <= day and text == "{number_of(day)}"
  claim is_day_number(text) and not text.has('-') and day_numbered(text) == day
}

proof fn parts_read_back(code: Str, number: Str, name: Str, letters: Str) {
  require code == "{number}-{name}-{letters}" and not number.has('-') and not name.has('-')
  claim parts_of(code) == (number, name, letters)
}

// Whoever opens a link, on its own day or any later one, gets the same day, dune and drops.
pub proof fn link_reads_back(link: Link, today: Date) {
  require first_day <= link.day <= today and 1 <= link.drops.size <= hand_size
  claim read_link(link.code(), today) returns read and read == link

  number = "{number_of(link.day)}"
  day_reads_back(link.day, number)
  parts_read_back(link.code(), number, link.stage.name, letters_of(link.drops))
}
