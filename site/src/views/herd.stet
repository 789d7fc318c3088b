// Balloons to buy and sell, and the pilots who fly them.
import ../art/craft { Portrait }
import ../rules/balloons { Balloon }
import ../rules/dates { Month }
import ../rules/game { hiring_fee, weekly_wage }
import ../rules/odds { chance_of_flying }
import ../rules/rounding { rounded }
import ../session
import ../words { money }

pub view Herd() {
  <Pilots/>
  <ul class="herd">
    for balloon in Balloon.all.sorted_by(it => (it != :cow, it.price)) { <Card balloon={balloon}/> }
  </ul>
  <small>
    "Lift is for 10°C, and falls by 2% for each degree warmer. Appeal is roughly the vouchers that a balloon sells in a week at £200."
  </small>
}

view Pilots() {
  company = session.company

  <div class="pilots">
    <div>
      <h3 class.danger={company.pilots < company.herd.size}>
        "{company.pilots.with_noun("pilot", "pilots")} for "
        {company.herd.size.with_noun("balloon", "balloons")}
      </h3>
      <small>
        "Each is paid {money(weekly_wage)} a week, rain or shine. You can hire one for every balloon."
      </small>
    </div>
    <button disabled={not company.allows(:hire)} on.click={session.play(:hire)}>
      "Hire for {money(hiring_fee)}"
    </button>
    <button class="ghost" disabled={not company.allows(:dismiss)} on.click={dismiss()}>
      "Let one go"
    </button>
  </div>
}

view Card(balloon: Balloon) {
  is_owned = session.company.herd.has(balloon)

  <li class="balloon-{balloon.name}" class.owned={is_owned}>
    <div class="picture">
      <Portrait balloon={balloon}/>
      if is_owned { <span class="tag">"Yours"</span> }
    </div>
    <h3>{balloon.title}" "<small>{balloon.kind}</small></h3>
    <dl>
      <dt>"Appeal"</dt><dd>"{balloon.appeal}"</dd>
      <dt>"Wind limit"</dt><dd>"{balloon.wind_limit} kn"</dd>
      <dt>"Flyable mornings"</dt><dd>"{flyable_percent(balloon)}%"</dd>
      <dt>"Lift"</dt><dd>"{balloon.basket.with_commas()} kg"</dd>
      <dt>"Upkeep a week"</dt><dd>{money(balloon.upkeep)}</dd>
      <dt>"Gas a flight"</dt><dd>{money(balloon.flight_cost())}</dd>
    </dl>
    if balloon is :cow {
      <button class="ghost" disabled>"Not for sale"</button>
    } else if is_owned {
      <button
        class="ghost"
        disabled={not session.company.allows(:sell(balloon))}
        on.click={sell(balloon)}
      >
        "Sell {balloon.title}"
      </button>
    } else {
      <button
        class="buy"
        disabled={not session.company.allows(:buy(balloon))}
        on.click={session.play(:buy(balloon))}
      >
        "Buy {balloon.title}, {money(balloon.price)}"
      </button>
    }
  </li>
}

fn flyable_percent(balloon: Balloon) -> Int {
  rounded(100.0 * Month.all.sum(month => chance_of_flying(balloon, month)) / 12.0)
}

fn sell(balloon: Balloon) {
  detail = "You'll get {money(balloon.resale())} of the {money(balloon.price)} that you paid."
  session.confirm(:play(:sell(balloon)), "Sell {balloon.title}?", detail, "Sell")
}

fn dismiss() {
  detail = "You'll save {money(weekly_wage)} a week, and hiring again costs {money(hiring_fee)}."
  session.confirm(:play(:dismiss), "Let a pilot go?", detail, "Let go")
}
