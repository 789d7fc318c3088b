// Every voucher that has been sold, in the order of the queue.
import fields
import extra/data_table { DataTable, column }
import ../names { passenger_name }
import ../rules/dates { Week, short_date }
import ../rules/vouchers { Voucher }
import ../session
import ../words { money }
import ./tally { VoucherTally }

// A column sorts by its number, and the search needs the text that's shown as well. It skips the
// dates' columns, so it finds `extension` through the status.
pub data Row {
  number: Int,
  name: Text,
  weight: Int,
  weight_text: Text,
  free: Text,
  price: Int,
  price_text: Text,
  sold_on: Week,
  expires_on: Week,
  extension: Text,
  status: Text,
  detail: Text,
}

pub Row is fields.Fields

pub view VoucherBook() {
  live columns = [
    column("number", "No."),
    column("name", "Passenger"),
    column("weight", "Weight", also_shows: ["weight_text"]),
    column("free", "Free weekends"),
    column("price", "Paid", also_shows: ["price_text"]),
    column("sold_on", "Sold", searchable: false),
    column("expires_on", "Expires", cell_class: "wrap", searchable: false),
    column("status", "Status", filter: true, cell_class: "wrap", also_shows: [
      "detail", "extension",
    ]),
  ]
  live table =
    data_table.table(rows(session.company.book.vouchers), row => "{row.number}", @columns)

  <VoucherTally/>
  <DataTable table={@table} label="Vouchers">
    view cell(row, field) {
      match field {
        "weight" => "{row.weight_text}"
        "price" => "{row.price_text}"
        "sold_on" => "{short_date(row.sold_on)}"
        "expires_on" => "{short_date(row.expires_on)}{row.extension}"
        "status" => "{row.status}{row.detail}"
        else => "{@table.cell_text(row, field)}"
      }
    }
  </DataTable>
}

fn rows(vouchers: [Voucher]) -> List<Row> {
  List.filled_by(vouchers.size, place => row_for(place, vouchers[place]))
}

fn row_for(place: Size, voucher: Voucher) -> Row {
  (status, detail): (Text, Text) = match voucher.status {
    :waiting => ("Waiting", "")
    :flown(launch) => ("Flown", " in {launch.balloon.title}")
    :expired(_) => ("Refunded", " {money(voucher.refund())}")
    :bought_back(week) => ("Refunded", " {money(voucher.buy_back_cost(week))}, bought back")
  }

  Row {
    number: place + 1,
    name: passenger_name(place),
    weight: voucher.weight,
    weight_text: "{voucher.weight} kg",
    free: voucher.free.map(it => it.title).join(", "),
    price: voucher.price,
    price_text: money(voucher.price),
    sold_on: voucher.sold_on,
    expires_on: voucher.expires_on,
    extension: if voucher.is_extended { ", extended" } else { "" },
    status,
    detail,
  }
}
