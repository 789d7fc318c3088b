import widgets/tooltips
import ./art/craft { Emblem }
import ./session
import ./views/calendar { Calendar }
import ./views/controls { Controls }
import ./views/figures { Figures }
import ./views/gift_shop { GiftShop }
import ./views/promises { Promises }
import ./views/weekend { Weekend }

view Page() {
  <div class="page light">
    <header class="masthead">
      <Emblem balloon={:cow}/>
      <hgroup>
        <h1>"Weather Permitting"</h1>
        <p>"Every voucher is a flight you owe."</p>
      </hgroup>
      <Figures/>
    </header>
    <main>
      <Weekend/>
      <div class="office">
        if session.is_trading { <Controls/> }
        <GiftShop/>
        if session.is_trading { <Promises/> }
      </div>
      <Calendar/>
    </main>
    <tooltips.Tooltips/>
  </div>
}
