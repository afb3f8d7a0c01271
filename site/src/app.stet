// The Booming Dune: a daily puzzle of letters, sand and chain reactions.
import ./board { Board }
import ./desert { Desert }
import ./session

view Page() {
  <div class="page light {session.stage.name}">
    <Desert/>
    <header><h1>"The Booming Dune"</h1></header>
    <main><div class="middle"><Board/></div></main>
  </div>
}
