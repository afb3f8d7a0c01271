// Sends the best game to a friend.
import browser
import widgets/toasts
import ./grid { Cell }
import ./link { Link }
import ./report { challenge_text }
import ./session
import ./shown

pub view ChallengeButton(...button) {
  if shown.best_game is some(drops) {
    <button on.click={send(drops)} ...>"Challenge a friend"</button>
  }
}

fn send(drops: [Cell]) {
  address = window.location.origin + window.location.pathname
  link = Link { day: session.day, stage: session.stage, drops }
  copy_out(challenge_text(shown.record, link, address), "Copied, with a link to your game.")
}

pub action copy_out(text: Text, notice: Text) {
  skip if running

  if await Clipboard.write(text) {
    toasts.show(notice, kind: :success)
  } else {
    toasts.show("This browser wouldn't copy it.", kind: :error)
  }
}
