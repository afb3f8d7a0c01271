// The Booming Dune: a daily puzzle of letters, sand and chain reactions.
import widgets/tabs
import widgets/toasts
import ./board { Board }
import ./calendar { DeviceDate, LocalDate }
import ./controls { Controls }
import ./desert { Desert }
import ./hand { Hand }
import ./help { Help }
import ./keys { ShortcutList }
import ./masthead { Masthead }
import ./mirage { Mirage }
import ./scoreboard { Scoreboard }
import ./session
import ./tally { Finds, Ledger }
import ./warning { Warning }

with LocalDate = DeviceDate {}

view Page() {
  <div class="page light {session.stage.name}" on.keydown={keys.run_shortcut(event)}>
    <Desert/>
    <Masthead/>
    <main>
      <tabs.Panel id="stages" class="playfield">
        <div class="beside"><Scoreboard/><Finds/><Ledger/></div>
        <div class="middle"><Board/></div>
        <div class="beside"><Hand/><Controls/><Mirage/></div>
      </tabs.Panel>
    </main>
    <Help shortcut_list={ShortcutList}/>
    <Warning/>
    <toasts.ToastList/>
  </div>
}
