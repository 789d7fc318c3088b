// The two mornings of the weekend that was last flown, or of an earlier one.
import icons { Icon }
import ../rules/dates { long_date, opening_week }
import ../rules/flights { FlightLog, Outing }
import ../rules/reports { Report }
import ../session
import ../words
import ./scene { Scene }

pub view Weekend() {
  <section class="weekend" aria-label="The launch field">
    if session.company.report(session.shown_week) is some(report) {
      <Heading report={report}/>
      for log in report.logs key log.morning.day {
        <Scene morning={log.morning} outings={log.outings} caption={summary(log)}/>
      }
    } else {
      <header><h2>"Opening weekend: the forecast is perfect"</h2></header>
      for morning in session.company.almanac[opening_week].mornings key morning.day {
        <Scene morning={morning} outings={tethered()} caption="Ready to board"/>
      }
    }
  </section>
}

view Heading(report: Report) {
  <header>
    <button
      class="ghost icon small"
      aria-label="Earlier weekend"
      disabled={report.week == opening_week}
      on.click={session.show_week(report.week - 1)}
    >
      <Icon name={icons.chevron_left}/>
    </button>
    <button
      class="ghost icon small"
      aria-label="Later weekend"
      disabled={report.week == session.company.week - 1}
      on.click={session.show_week(report.week + 1)}
    >
      <Icon name={icons.chevron_right}/>
    </button>
    <h2>{long_date(report.week)}</h2>
    <p class.danger={report.refunded > 0}>
      "{report.sold.with_commas()} sold · {report.flown().with_commas()} flown · "
      "{report.refunded.with_commas()} refunded · {report.waiting.with_commas()} waiting · "
      {words.gain(report.cash_flow())}
    </p>
  </header>
}

// Before the first flight, the herd is on show with its baskets empty.
fn tethered() -> List<Outing> {
  session.company.herd.map(balloon => Outing { balloon, outcome: :flew })
}

// If nothing flew, the hardiest balloon's reason is the one that counts.
fn summary(log: FlightLog) -> Text {
  flown = log.passenger_count()
  if flown == 0 and log.outings.last() is some(hardiest) { return hardiest.outcome.title }
  "{words.passengers(flown)} flown"
}
