// Plays a drop's acts in real time.
import ./acts { Act }
import ./motion { still_of }
import ./sound

pub var act: Act? = none

// How far through the act it is, from 0 to 1.
pub var progress = 0.0

// The game that a drop belongs to.
pub type Source = own_game | replay

var source = Source.own_game
pub live is_own_drop = @act is not none and @source == :own_game

pub action perform(acts: List<Act>, from: Source) {
  restart if running

  @source = from
  is_calm = Window.matches_media("(prefers-reduced-motion: reduce)")
  for next in acts {
    @act = next
    sound.play(next)
    if is_calm { await hold(next) } else { await animate(next) }
  }

  @act = none
}

pub fn skip() {
  perform.stop()
  @act = none
}

fn animate(next: Act) {
  @progress = 0.0
  start = await Window.next_frame()
  while @progress < 1.0 {
    now = await Window.next_frame()
    @progress = min((now - start) / next.milliseconds(), 1.0)
  }
}

// For those who ask for less motion, an act is a single picture.
fn hold(next: Act) {
  @progress = still_of(next)
  await sleep(Duration.from_ms(next.milliseconds().to_int_clamped(0, 10_000)))
}
