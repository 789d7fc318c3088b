// How many vouchers are flown, waiting and refunded, for Vouchers and the ending.
import ../session

pub view VoucherTally() {
  tally = session.company.book.tally()

  <p class="tally">
    "{session.company.book.vouchers.size.with_commas()} sold: {tally.flown.with_commas()} flown, "
    "{tally.waiting.with_commas()} waiting, {tally.refunded.with_commas()} refunded"
  </p>
  <div class="tally-bar" aria-hidden="true">
    <i class="flown" style.flex-grow={tally.flown}></i>
    <i class="waiting" style.flex-grow={tally.waiting}></i>
    <i class="refunded" style.flex-grow={tally.refunded}></i>
  </div>
}
