// The friend's link that the page was opened with. It's read once, and never saved.
import router
import time { Date }
import widgets/toasts
import ./calendar
import ./day { Stage }
import ./grid { Cell }
import ./link { Link, Refusal, read_link }

type Arrival = no_link | invited(Link) | refused(Refusal)

var arrival = read_address()

pub live link: Link? = if @arrival is :invited(link) { link } else { none }

// A friend's game belongs to its own dune alone.
pub fn drops_on(day: Date, stage: Stage) -> List<Cell>? {
  if @link is some(link) and link.day == day and link.stage == stage { link.drops } else { none }
}

fn read_address() -> Arrival {
  code = router.query("game") else return :no_link
  :invited(read_link(code, calendar.today) catch refusal { return :refused(refusal) })
}

task explain_refusal {
  if @arrival is :refused(refusal) { toasts.show(refusal.message, kind: :warning, duration: 10s) }
}
