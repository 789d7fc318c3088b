import widgets/dialog
import widgets/tooltips
import ./art/craft { Emblem }
import ./session
import ./views/controls { Controls }
import ./views/desk { Desk }
import ./views/ending { Ending }
import ./views/figures { Figures }
import ./views/gift_shop { GiftShop }
import ./views/promises { Promises }
import ./views/weekend { Weekend }

view Page() {
  <div class="page light">
    <header class="masthead">
      <Emblem balloon={:cow}/>
      <hgroup>
        <h1>"Weather Permitting"</h1>
        <p>"Every voucher is a flight you owe."</p>
      </hgroup>
      <Figures/>
      <div class="tools">
        <button class="ghost small" on.click={give_up()}>"New game"</button>
      </div>
    </header>
    <main>
      <Weekend/>
      <div class="office">
        if session.is_trading {
          <Controls/>
          <GiftShop/>
          <Promises/>
        } else {
          <Ending/>
        }
      </div>
      <Desk/>
    </main>
    <dialog.ConfirmDialog/>
    <tooltips.Tooltips/>
  </div>
}

action give_up() {
  skip if running

  session.pause()
  detail = "This company and its herd will be gone for good."
  if await dialog.confirm(
    "Start a new game?",
    detail: detail,
    accept: "Start again",
    is_destructive: true,
  ) {
    session.start_afresh()
  }
}
