// The Booming Dune: a daily puzzle of letters, sand and chain reactions.
import ./board { Board }
import ./controls { Controls }
import ./desert { Desert }
import ./hand { Hand }
import ./mirage { Mirage }
import ./session
import ./tally { Finds, Ledger }

view Page() {
  <div class="page light {session.stage.name}">
    <Desert/>
    <header><h1>"The Booming Dune"</h1></header>
    <main>
      <div class="beside"><Finds/><Ledger/></div>
      <div class="middle"><Board/></div>
      <div class="beside"><Hand/><Controls/><Mirage/></div>
    </main>
  </div>
}
