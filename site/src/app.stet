import widgets/dialog
import widgets/tooltips
import ./art/craft { Emblem }
import ./session
import ./views/controls { Controls }
import ./views/desk { Desk }
import ./views/figures { Figures }
import ./views/gift_shop { GiftShop }
import ./views/promises { Promises }
import ./views/weekend { Weekend }

view Page() {
  <div class="page light">
    <header class="masthead">
      <Emblem balloon={:cow}/>
      <hgroup>
        <h1>"Weather Permitting"</h1>
        <p>"Every voucher is a flight you owe."</p>
      </hgroup>
      <Figures/>
    </header>
    <main>
      <Weekend/>
      <div class="office">
        if session.is_trading { <Controls/> }
        <GiftShop/>
        if session.is_trading { <Promises/> }
      </div>
      <Desk/>
    </main>
    <dialog.ConfirmDialog/>
    <tooltips.Tooltips/>
  </div>
}
