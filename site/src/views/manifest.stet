// Who flew on the weekend that's showing, how full their baskets were, and what people said.
import ../art/craft { Emblem }
import ../names { passenger_name }
import ../rules/flights { Outing }
import ../rules/reporter { reporter_weight }
import ../rules/reports { Report }
import ../rules/reviews { Review }
import ../rules/weather { Morning }
import ../session

pub view Manifest() {
  if session.company.report(session.shown_week) is some(report) {
    <div class="manifest">
      if not report.reviews.is_empty() { <Reviews written={report.reviews}/> }
      for log in report.logs key log.morning.day {
        <section class="panel {log.morning.day.name}">
          <h3>"{log.morning.day.title}, {log.morning.temperature}°C"</h3>
          for outing in log.outings {
            <Flight report={report} outing={outing} morning={log.morning}/>
          }
        </section>
      }
    </div>
  } else {
    <p class="empty">"Fly a weekend, and you'll see here who got a seat."</p>
  }
}

view Flight(report: Report, outing: Outing, morning: Morning) {
  vouchers = session.company.book.vouchers
  lift = outing.balloon.lift(morning.temperature)
  load = report.load(outing, morning, vouchers)
  has_reporter = report.has_reporter_in(outing, morning)

  <article>
    <header>
      <Emblem balloon={outing.balloon}/>
      <b>{outing.balloon.title}</b>
      <span class="verdict">
        match outing.outcome {
          :flew => "{load.with_commas()} of {lift.with_commas()} kg"
          :wind => "{morning.wind} kn is over its limit of {outing.balloon.wind_limit}"
          :rain | :no_pilot | :no_passengers => "{outing.outcome.title}"
        }
      </span>
    </header>
    if outing.outcome is :flew {
      <div class="load" aria-hidden="true">
        for place in outing.passengers {
          <i style.width="{100.0 * F64(vouchers[place].weight) / F64(lift)}%"></i>
        }
        if has_reporter {
          <i style.width="{100.0 * F64(reporter_weight) / F64(lift)}%"></i>
        }
      </div>
      <ol>
        for place in outing.passengers {
          waited = (morning.week - vouchers[place].sold_on).with_noun("week", "weeks")
          <li>
            <span>{passenger_name(place)}</span>
            <small>"{vouchers[place].weight} kg, waited {waited}"</small>
          </li>
        }
        if has_reporter {
          <li><span>"The reporter"</span><small>"{reporter_weight} kg"</small></li>
        }
      </ol>
    }
  </article>
}

view Reviews(written: [Review]) {
  <section class="panel reviews">
    <h3>"The visitors' book"</h3>
    for review in Review.all {
      count = written.count(it => it == review)
      if count == 0 { continue }
      <p>
        <span class="stars" role="img" aria-label="{review.stars} of 5 stars">
          {"★".repeat(review.stars)}
        </span>
        <q>{review.quote}</q>
        <small>
          if review is :story {
            " the local paper"
          } else {
            " {count.with_noun("review", "reviews")} like this"
          }
        </small>
      </p>
    }
  </section>
}
