// Where each week's cash came from, and where it went.
import fields
import extra/data_table { column }
import ../rules/dates { Week, short_date }
import ../rules/game { opening_cash }
import ../rules/reports { Report }
import ../session
import ../words { gain, money }

// Money that goes out is negative.
pub data Row {
  week: Week,
  sales: Int,
  running: Int,
  refunds: Int,
  remedies: Int,
  investment: Int,
  cash: Int,
}

pub Row is fields.Fields

pub view Accounts() {
  live columns = [
    column("week", "Week"),
    column("sales", "Vouchers sold"),
    column("running", "Wages, upkeep, gas"),
    column("refunds", "Refunds"),
    column("remedies", "Extensions, buy-backs"),
    column("investment", "Balloons, hiring"),
    column("cash", "Cash left"),
  ]
  live table = data_table.table(
    rows(session.company.history),
    row => "{row.week}",
    @columns,
    default_sort: "-week",
  )

  <data_table.Table
    table={@table}
    label="Accounts"
    empty="The books open after your first weekend."
  >
    view cell(row, field) {
      match field {
        "week" => "{short_date(row.week)}"
        "sales" => "{gain(row.sales)}"
        "running" => "{gain(row.running)}"
        "refunds" => "{gain(row.refunds)}"
        "remedies" => "{gain(row.remedies)}"
        "investment" => "{gain(row.investment)}"
        else => "{money(row.cash)}"
      }
    }
  </data_table.Table>
  <data_table.Footer table={@table}/>
}

// Whatever else changed the cash between two reports was spent on the herd, or raised from it.
fn rows(history: [Report]) -> List<Row> {
  var lines = List<Row>()
  for report in history {
    cash_before = lines.last()?.cash else opening_cash
    lines.push(Row {
      week: report.week,
      sales: report.takings,
      running: -report.running_costs,
      refunds: -report.refund_costs,
      remedies: -report.remedy_costs,
      investment: report.cash - report.cash_flow() + report.remedy_costs - cash_before,
      cash: report.cash,
    })
  }

  lines
}
