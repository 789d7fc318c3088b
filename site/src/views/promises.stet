// The flights that are owed, against the seats that the weather is likely to allow.
import ../rules/dates { month_and_year }
import ../rules/gauge { Promise, color_of, tightest_promise }
import ../rules/rounding { rounded }
import ../session
import ../words
import ./broken_promises { BrokenPromiseCount }
import ./remedies { Remedies }

pub view Promises() {
  live tightest = tightest_promise(session.company)
  live color = color_of(@tightest, session.estimate)

  // A remedy's button goes once it's pressed, and leaves the focus here.
  <section class="panel promises" tabindex="-1">
    <h2>"Can you keep your promises?"</h2>
    <div class="gauge {@color.name}" aria-hidden="true">
      <div style.width="{@tightest?.percent_full() else 0.0}%"></div>
    </div>
    if @tightest is some(promise) {
      <Sentence promise={promise} waiting={session.company.book.tally().waiting}/>
    } else {
      <p>"Nobody is waiting."</p>
    }
    if @color is :red {
      <p class="danger">
        "In average weather, {words.passengers(session.estimate.at_risk)} would run out of time."
        if session.estimate.stranded > 0 {
          " {session.estimate.stranded.with_noun("has", "have")} no free weekend left."
        }
      </p>
    } else if session.estimate.at_risk_later > 0 {
      <p class="muted">
        if @tightest is not none { "Average weather has room for them. " }
        "But keep selling like this to the end, and you'd refund "
        "about {session.estimate.at_risk_later.with_commas()}."
      </p>
    } else if @tightest is not none {
      <p class="muted">"Average weather has room for them all."</p>
    }
    <Remedies/>
    <BrokenPromiseCount/>
  </section>
}

view Sentence(promise: Promise, waiting: Int) {
  <p>
    if promise.count == waiting {
      <b>"{waiting.with_commas()} waiting"</b>
    } else {
      <b>"The first {promise.count.with_commas()}"</b>
      " of {waiting.with_commas()} waiting,"
    }
    " for about "
    <b>{rounded(promise.seats()).with_noun("seat", "seats")}</b>
    " by {month_and_year(promise.expires_on)}."
  </p>
}
