// The two mornings of the weekend that was last flown.
import ../rules/dates { long_date, opening_week }
import ../rules/flights { FlightLog, Outing }
import ../session
import ../words
import ./scene { Scene }

pub view Weekend() {
  <section class="weekend" aria-label="The launch field">
    if session.company.history.last() is some(report) {
      <header><h2>{long_date(report.week)}</h2></header>
      for log in report.logs key log.morning.day {
        <Scene morning={log.morning} outings={log.outings} caption={summary(log)}/>
      }
    } else {
      <header><h2>"Opening weekend: the forecast is perfect"</h2></header>
      for morning in session.company.almanac[opening_week].mornings key morning.day {
        <Scene morning={morning} outings={tethered()} caption="Ready to board"/>
      }
    }
  </section>
}

// Before the first flight, the herd is on show with its baskets empty.
fn tethered() -> List<Outing> {
  session.company.herd.map(balloon => Outing { balloon, outcome: :flew })
}

// If nothing flew, the hardiest balloon's reason is the one that counts.
fn summary(log: FlightLog) -> Text {
  flown = log.passenger_count()
  if flown == 0 and log.outings.last() is some(hardiest) { return hardiest.outcome.title }
  "{words.passengers(flown)} flown"
}
