// The words that have boomed, and where every letter has got to.
import ./scoring { Find }
import ./shown

pub view Finds() {
  <section class="panel finds" aria-live="polite">
    <h2>"Words"</h2>
    if shown.finds.is_empty() {
      <p>"None yet. Line up three or more top letters, across or down."</p>
    }
    <FindList finds={shown.finds}/>
  </section>
}

// Two rows on a phone have room for this many entries.
const brief_size = 6

// On a phone, a brief list that's too long ends in a count of the rest.
pub view FindList(finds: [Find], is_brief: Bool = false) {
  live kept = if is_brief and finds.size > brief_size { brief_size - 1 } else { finds.size }

  <ul>
    for at, find in finds key at {
      <li class.buried={find.is_buried} class.wide-only={at >= @kept}>
        <b>{find.text}</b>
        if find.round > 1 { " " <small>"echo ×{find.round}"</small> }
        " {find.points}"
      </li>
    }
    if @kept < finds.size { <li class="rest">"and {finds.size - @kept} more"</li> }
  </ul>
}

pub view Ledger() {
  live dune = shown.dune

  <section class="panel ledger">
    <h2>"All {@dune.dealt.size} letters"</h2>
    <div class="bar" aria-hidden="true">
      <span class="on-dune" style.flex-grow={@dune.tile_count()}></span>
      <span class="in-words" style.flex-grow={@dune.scored.size}></span>
      <span class="off-edge" style.flex-grow={@dune.lost.size}></span>
    </div>
    <dl>
      <div><dt><i class="on-dune"></i>"On the dune"</dt><dd>"{@dune.tile_count()}"</dd></div>
      <div><dt><i class="in-words"></i>"In words"</dt><dd>"{@dune.scored.size}"</dd></div>
      <div><dt><i class="off-edge"></i>"Off the edge"</dt><dd>"{@dune.lost.size}"</dd></div>
    </dl>
  </section>
}
