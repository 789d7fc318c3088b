// The two mornings of the weekend that was last flown, or of an earlier one.
import icons { Icon }
import ../rules/dates { long_date, opening_week }
import ../rules/flights { FlightLog, Outing }
import ../rules/reports { Report }
import ../session
import ../words
import ./scene { Pose, Scene }

const ready_to_board = "Ready to board"

pub view Weekend() {
  <section class="weekend" aria-label="The launch field">
    if session.company.report(session.shown_week) is some(report) {
      <Heading report={report}/>
      for log in report.logs key log.morning.day {
        <Scene
          morning={log.morning}
          poses={log.outings.map(it => pose_of(it))}
          caption={summary(log)}
        />
      }
    } else {
      <header><h2>"Opening weekend: the forecast is perfect"</h2></header>
      for morning in session.company.almanac[opening_week].mornings key morning.day {
        <Scene morning={morning} poses={opening_poses()} caption={ready_to_board}/>
      }
    }
  </section>
}

view Heading(report: Report) {
  <header>
    <button
      class="ghost icon small"
      aria-label="Earlier weekend"
      disabled={report.week == opening_week}
      on.click={session.show_week(report.week - 1)}
    >
      <Icon name={icons.chevron_left}/>
    </button>
    <button
      class="ghost icon small"
      aria-label="Later weekend"
      disabled={report.week == session.company.week - 1}
      on.click={session.show_week(report.week + 1)}
    >
      <Icon name={icons.chevron_right}/>
    </button>
    <h2>{long_date(report.week)}</h2>
    <p class.danger={report.refunded > 0}>
      "{report.sold.with_commas()} sold · {report.flown().with_commas()} flown · "
      "{report.refunded.with_commas()} refunded · {report.waiting.with_commas()} waiting · "
      {words.gain(report.cash_flow())}
    </p>
  </header>
}

// Before the first flight, the herd is on show with its baskets empty.
fn opening_poses() -> List<Pose> {
  session.company.herd.map(balloon => {
    Pose { balloon, is_aloft: true, passengers: 0, news: ready_to_board }
  })
}

fn pose_of(outing: Outing) -> Pose {
  Pose {
    balloon: outing.balloon,
    is_aloft: outing.outcome is :flew,
    passengers: outing.passengers.size,
    news: outing.outcome.title,
  }
}

// If nothing flew, the hardiest balloon's reason is the one that counts.
fn summary(log: FlightLog) -> Text {
  flown = log.passenger_count()
  if flown == 0 and log.outings.last() is some(hardiest) { return hardiest.outcome.title }
  "{words.passengers(flown)} flown"
}
