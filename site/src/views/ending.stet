import ../art/craft { Emblem }
import ../rules/dates { month_and_year }
import ../session
import ../words { money }
import ./voucher_book { Shares }

table Rank | title: Str              | least_worth: Int {
  tethered | "Barely off the ground" | 0
  village  | "Talk of the village"   | 75_000
  county   | "Best in show"          | 200_000
  herd     | "Head of the herd"      | 400_000
  moon     | "Over the moon"         | 700_000
}

pub view Ending() {
  <section class="panel ending" aria-label="How it ended" tabindex="-1" autofocus>
    <div class="parade">
      for balloon in session.company.herd { <Emblem balloon={balloon}/> }
    </div>
    if session.company.stage is :bust {
      <h2>"All hot air"</h2>
      <p>
        "The cash ran out in {month_and_year(session.company.week - 1)}, and the bank has led the herd away."
      </p>
    } else {
      <Award worth={session.company.worth()}/>
    }
    <Shares/>
    <button class="primary" on.click={session.start_afresh()}>"Play again in new weather"</button>
    <button on.click={session.start(session.company.seed)}>"Try the same weather again"</button>
  </section>
}

view Award(worth: Int) {
  if Rank.all.last_where(it => it.least_worth <= worth) is some(rank) { <h2>{rank.title}</h2> }
  <p>
    "You retire worth "<b>{money(worth)}</b>"."
    if Rank.all.first_where(it => it.least_worth > worth) is some(next) {
      " It takes {money(next.least_worth)} to be “{next.title}”."
    }
  </p>
}
