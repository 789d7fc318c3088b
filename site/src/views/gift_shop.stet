// The terms on which vouchers are sold, laid out as a voucher.
import ../rules/dates { month_of }
import ../rules/shop { Offer, Price, Validity, highest_price, lowest_price, season }
import ../session
import ../words { money }

pub view GiftShop() {
  live offer = session.company.offer

  <section class="voucher" aria-label="Gift vouchers">
    <header>
      <h2>"Gift vouchers"</h2>
      <label>
        <input
          type="checkbox"
          role="switch"
          checked={@offer.is_on_sale}
          on.change={set_offer(Offer { ..@offer, is_on_sale: checked })}
        />
        "On sale"
      </label>
    </header>
    <div class="price">
      <b>{money(@offer.price)}</b>
      <PriceSlider price={@offer.price} on.slide={set_offer(Offer { ..@offer, price: value })}/>
    </div>
    <div class="validity">
      "Months to expiry"
      <div class="segmented" role="group" aria-label="Months to expiry">
        for validity in Validity.all {
          <button
            aria-label="{validity.months} months"
            aria-pressed={validity == @offer.validity}
            on.click={set_offer(Offer { ..@offer, validity })}
          >
            "{validity.months}"
          </button>
        }
      </div>
    </div>
    <small>
      "Longer dates sell better. These buyers keep {@offer.validity.free_weekends.with_noun("weekend", "weekends")} a month free."
    </small>
    <p class="demand">{demand_note()}</p>
  </section>
}

// A finger that has only landed may yet slide the knob, or scroll the page.
type Finger = away | landed(is_sideways: Bool) | sliding | scrolling

// The browser moves the knob as soon as a finger lands, and may go on moving it while the page
// scrolls. So a finger only sets the price once it has set off sideways, which never scrolls.
view PriceSlider(price: Price, on.slide: Price) {
  var finger = Finger.away
  var landed_at = (0.0, 0.0)

  fn hear(chosen: Price) {
    if @finger is :landed(true) { @finger = :sliding }
    if @finger is :away | :sliding { on.slide(chosen) }
  }

  <input
    type="range"
    aria-label="Price"
    min={lowest_price}
    max={highest_price}
    step="10"
    value={price}
    on.input={hear(value)}
    on.pointerdown={@landed_at = (event.client_x, event.client_y)}
    on.touchstart={@finger = :landed(false)}
    on.pointermove={
      (across, down) = (event.client_x - @landed_at.0, event.client_y - @landed_at.1)
      if @finger is :landed(_) { @finger = :landed(across.abs() > down.abs()) }
    }
    on.pointercancel={if @finger is not :away { @finger = :scrolling }}
    on.touchend={@finger = :away}
    on.touchcancel={@finger = :away}
  />
}

fn set_offer(offer: Offer) { session.play(:set_offer(offer)) }

fn demand_note() -> Text {
  week = session.company.week
  expected = session.company.expected_sales(week)
  if expected == 0.0 { return "The shop is shut." }
  occasion = season(month_of(week)).occasion.map(name => " for {name}") else ""
  "Selling about {expected.to_fixed(1)} a week{occasion}."
}
