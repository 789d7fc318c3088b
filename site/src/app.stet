import widgets/dialog
import widgets/shortcuts { Command }
import widgets/tooltips
import ./art/craft { Emblem }
import ./rules/game { Game }
import ./rules/journal { Journal }
import ./session
import ./views/controls { Controls }
import ./views/desk { Desk }
import ./views/ending { Ending }
import ./views/figures { Figures }
import ./views/gift_shop { GiftShop }
import ./views/help { Help }
import ./views/promises { Promises }
import ./views/weekend { Weekend }

// A balloon is only sold, a pilot let go or a voucher bought back once the player has said yes.
claim before session.play(move) {
  if move is :sell(_) | :dismiss | :buy_back { dialog.confirm returned true }
}

// A game is only thrown away once the player has said yes. Otherwise it can only gain a move, or
// give way to what another tab has saved.
claim before session.start(_) { dialog.confirm returned true }
claim never uses session.save except [session.play, session.start]
claim never uses session.switch_to except [session.start, session.load]

// Every new move goes through session.advance, whose claims say when Run has to pause.
claim never uses Game.play except [session.advance, Journal.replay]

// There's one way to save and one way to ask, so only those two have to mind the other tabs.
claim never uses Storage.set except [session.save]
claim never uses dialog.confirm except [session.confirm]

type Shortcut = fly | run_or_pause | help

const commands: List<Command<Shortcut>> = [
  Command { id: :fly, label: "Fly one weekend", keys: "f" },
  Command { id: :run_or_pause, label: "Run or pause", keys: "r" },
  Command { id: :help, label: "Show this help", keys: "?" },
]

var shows_help = false

view Page() {
  var listener = shortcuts.Listener()

  <div
    class="page light"
    on.keydown={
      // A weekend can't be taken back, so a key that's held down only counts once.
      if @listener.press(event, commands) is some(pressed) and not event.repeat { obey(pressed) }
    }
  >
    <header class="masthead">
      <Emblem balloon={:cow}/>
      <hgroup>
        <h1>"Weather Permitting"</h1>
        <p>"Every voucher is a flight you owe."</p>
      </hgroup>
      <Figures/>
      <div class="tools">
        <button class="ghost small" on.click={open_help()}>"How to play"</button>
        <button class="ghost small" on.click={give_up()}>"New game"</button>
      </div>
    </header>
    if session.has_lost_save {
      <p class="alert warning" role="alert">
        "Your saved game couldn't be read, so this is a new one."
      </p>
    }
    <main>
      <Weekend/>
      <div class="office">
        if session.is_trading {
          <Controls/>
          <GiftShop/>
          <Promises/>
        } else {
          <Ending/>
        }
      </div>
      <Desk/>
    </main>
    if @shows_help {
      <Help on.close={@shows_help = false}><shortcuts.Sheet commands={commands}/></Help>
    }
    <dialog.ConfirmDialog/>
    <tooltips.Tooltips/>
  </div>
}

fn obey(shortcut: Shortcut) {
  match shortcut {
    :fly => session.play(:fly)
    :run_or_pause => session.run_or_pause()
    :help => open_help()
  }
}

fn open_help() {
  session.pause()
  @shows_help = true
}

fn give_up() {
  detail = "This company and its herd will be gone for good."
  session.confirm(:start_in_new_weather, "Start a new game?", detail, "Start again")
}
