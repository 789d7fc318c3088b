// The flights that are owed, against the seats that the weather is likely to allow.
import ../rules/dates { month_and_year }
import ../session
import ../words

// Past this share of the likely seats, one bad season means refunds.
const comfortable_percent = 60

pub view Promises() {
  waiting = session.company.book.tally().waiting
  seats = session.ahead.seats
  percent = min(100, 100 * waiting / max(1, seats))
  last_date = month_and_year(session.company.offer.expiry(session.company.week))

  <section class="panel promises">
    <h2>"Can you keep your promises?"</h2>
    <div
      class="gauge"
      class.tight={percent > comfortable_percent}
      class.over={waiting > seats}
      aria-hidden="true"
    >
      <div style.width="{percent}%"></div>
    </div>
    <p>
      <b>"{waiting.with_commas()} waiting"</b>
      " for about "
      <b>{seats.with_noun("seat", "seats")}</b>
      " by {last_date}."
    </p>
    if session.ahead.at_risk > 0 {
      <p class="danger">
        "In average weather, {words.passengers(session.ahead.at_risk)} would run out of time."
      </p>
    } else if session.ahead.at_risk_later > 0 {
      <p class="muted">
        "Average weather has room for them. But keep selling like this to the end, and you'd refund "
        "about {session.ahead.at_risk_later.with_commas()}."
      </p>
    } else {
      <p class="muted">"Average weather has room for them all."</p>
    }
  </section>
}
