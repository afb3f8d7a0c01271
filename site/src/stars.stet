// A goal's star, and the row of three that a dune has.
import icons { Icon }
import ./goals { Goal }
import ./progress { Record }

pub view Star(is_earned: Bool) {
  <span
    class="star"
    class.earned={is_earned}
    role="img"
    aria-label={if is_earned { "Earned" } else { "Not yet earned" }}
  >
    <Icon name={icons.star}/>
  </span>
}

pub view StarRow(record: Record) {
  live count = record.star_count()

  <span class="stars" role="img" aria-label={@count.with_noun("star", "stars")}>
    for at in 0..Goal.all.size { <Star is_earned={at < @count}/> }
  </span>
}
