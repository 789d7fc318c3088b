// Three years of weekends, each with its backlog as a bar and its two mornings as dots.
import ../art/craft { Emblem }
import ../rules/balloons { Balloon }
import ../rules/dates {
  Week, closing_week, long_date, month_of, opening_week, weeks_per_month, weeks_per_year, year_of,
}
import ../rules/flights { FlightLog }
import ../rules/reports { Report }
import ../session

// In pixels. calendar.css gets this as --tallest-bar, and makes each week tall enough for it.
const tallest_bar = 56

// A short queue shouldn't fill the height, and look like a long one.
const least_scale = 60

// Looking further ahead would dwarf the bars of what has really happened.
live coming_year =
  copy session.estimate.backlog[..min(weeks_per_year, session.estimate.backlog.size)]

live counts = session.company.history.map(it => it.waiting + it.refunded) + @coming_year
live scale = max(least_scale, @counts.max() else 0)

pub view Calendar() {
  <div class="calendar" style.--tallest-bar="{tallest_bar}px">
    for year in 0..year_of(closing_week) {
      <section class="year">
        <h3>"Year {year + 1}"</h3>
        for month in 0..12 {
          <MonthBox first={year * weeks_per_year + month * weeks_per_month}/>
        }
      </section>
    }
    <ul class="legend">
      <li><i class="waiting"></i>"Passengers waiting"</li>
      <li><i class="expected"></i>"The year ahead, if you change nothing"</li>
      <li><i class="refunded"></i>"Refunded"</li>
      <li><i class="dot flew"></i>"Flew"</li>
      <li><i class="dot rain"></i>"Rain"</li>
      <li><i class="dot grounded"></i>"Dry, but grounded"</li>
    </ul>
  </div>
}

view MonthBox(first: Week) {
  played = session.company.history.filter(it => first <= it.week < first + weeks_per_month)

  <div class="month" class.shut={first < opening_week or first > closing_week}>
    <header>
      {month_of(first).short_title()}
      if played.last() is some(latest) { <b>"{latest.waiting}"</b> }
    </header>
    <div class="arrivals">
      for i, balloon in played.flat_map(it => arrivals(it)) key i { <Emblem balloon={balloon}/> }
    </div>
    for week in first..first + weeks_per_month {
      if session.company.report(week) is some(report) {
        <PastWeek report={report}/>
      } else {
        <OtherWeek week={week}/>
      }
    }
  </div>
}

// These are left out of the tab order, since the arrows above the launch field do the same job.
view PastWeek(report: Report) {
  summary = "{long_date(report.week)}: {report.waiting} waiting"

  <button
    class="plain week"
    class.wet={report.logs.any(it => it.morning.is_wet)}
    class.chosen={report.week == session.shown_week}
    tabindex="-1"
    aria-label={summary}
    data-tip="{summary}"
    on.click={session.show_week(report.week)}
  >
    if report.refunded > 0 {
      <i class="refunded" style.height="{bar_height(report.refunded)}px"></i>
    }
    <i class="waiting" style.height="{bar_height(report.waiting)}px"></i>
    <span class="mornings">
      for log in report.logs key log.morning.day { <i class="dot {dot_class(log)}"></i> }
    </span>
  </button>
}

view OtherWeek(week: Week) {
  <div class="week">
    if session.is_trading and @coming_year.get(week - session.company.week) is some(count) {
      <i class="expected" style.height="{bar_height(count)}px"></i>
    }
    <span class="mornings"></span>
  </div>
}

fn bar_height(count: Int) -> Int { (tallest_bar * count).ceil_div(@scale) }

fn dot_class(log: FlightLog) -> Literal {
  if log.passenger_count() > 0 { "flew" } else if log.morning.is_wet { "rain" } else { "grounded" }
}

// The balloons that weren't in the herd the week before.
fn arrivals(report: Report) -> List<Balloon> {
  before = session.company.report(report.week - 1) else return report.herd
  report.herd.filter(it => not before.herd.has(it))
}
