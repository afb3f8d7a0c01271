// The friend's link that the page was opened with. It's read once, and never saved.
import router
import widgets/toasts
import ./calendar
import ./link { Link, Refusal, read_link }

type Arrival = no_link | invited(Link) | refused(Refusal)

var arrival = read_address()

pub live link: Link? = if @arrival is :invited(link) { link } else { none }

fn read_address() -> Arrival {
  code = router.query("game") else return :no_link
  :invited(read_link(code, calendar.today) catch refusal { return :refused(refusal) })
}

task explain_refusal {
  if @arrival is :refused(refusal) { toasts.show(refusal.message, kind: :warning, duration: 10s) }
}
