import test_tabs { BrowserTab, css, role, wait }
import ../pages { open_game, read_tally }
import ../rules/moves { idle, shut_shop, terms, weekends }

with test_tabs

fn listed_numbers(tab: BrowserTab) -> List<Text> {
  tab.texts(css("tbody tr > :first-child:not([colspan])"))
}

// Returns the numbers of the vouchers that are found.
fn search(tab: BrowserTab, typed: Str) -> List<Text> {
  tab.type("Search", typed)
  wait(1s)
  listed_numbers(tab)
}

test "a voucher is listed as waiting, and then as flown" {
  tab = open_game(shut_shop)
  tab.click("Vouchers")
  third = css("tbody tr:nth-of-type(3) > *")
  expect tab.texts(third)
    == ["3", "Cleo Okafor", "83 kg", "1st, 2nd", "£200", "Mar wk 1, Y1", "Mar wk 1, Y2", "Waiting"]
  tab.click("Fly the weekend")
  expect tab.texts(third)[7] == "Flown in Buttercup"
  expect read_tally(tab) == "16 sold: 9 flown, 7 waiting, 0 refunded"
}

test "a flown voucher names its own balloon" {
  tab = open_game([:buy(:duck), :hire] + shut_shop + [:fly])
  tab.click("Vouchers")
  expect tab.count(css("td", text: "Flown in Buttercup")) == 8
  expect tab.count(css("td", text: "Flown in Puddle")) == 1
}

test "an expired voucher shows its refund, with the apology" {
  tab = open_game(idle + weekends(45))
  tab.click("Vouchers")
  expect tab.count(css("td", text: "Refunded £344")) == 4
  expect read_tally(tab) == "16 sold: 0 flown, 12 waiting, 4 refunded"
}

test "a weight or a price is found as it's shown, and by its bare number" {
  tab = open_game([])
  tab.click("Vouchers")
  for typed in ["83 kg", "83"] { expect search(tab, typed) == ["3", "14"] }
  for typed in ["£200", "200"] { expect search(tab, typed).size == 16 }
  expect search(tab, "£210") == []
}

test "all that a row shows but its dates will find it, whether it's flown, waiting or refunded" {
  tab = open_game(terms(price: 340, validity: :season) + [:fly, :dismiss] + weekends(12))
  tab.click("Vouchers")
  (number, status) = each((3, "Flown in Buttercup"), (12, "Waiting"), (17, "Refunded £376"))
  cells = tab.texts(css("tbody tr:nth-of-type({number}) > *"))
  expect cells.last() == status
  for place, title in tab.texts(css("thead th")) {
    if title is "Sold" | "Expires" { continue }
    expect search(tab, cells[place]).has("{number}")
  }
}

test "the Status filter counts each status, and narrows the rows but not the tally" {
  tab = open_game(shut_shop + [:fly])
  tab.click("Vouchers")
  tab.click("Filter by Status")
  expect tab.texts(css("label:has([type=checkbox]:not([role=switch]))")) == ["Flown 9", "Waiting 7"]
  tab.click(role(:checkbox, "Waiting"))
  expect listed_numbers(tab) == ["1", "2", "4", "6", "9", "10", "12"]
  expect read_tally(tab) == "16 sold: 9 flown, 7 waiting, 0 refunded"
}

test "weights and prices sort as numbers" {
  tab = open_game(terms(price: 190) + [:fly])
  tab.click("Vouchers")
  (title, place) = each(("Weight", 3), ("Paid", 5))
  cells = css("tbody tr > :nth-child({place})")
  unsorted = tab.texts(cells)
  tab.click(title)
  by_number =
    unsorted.sorted_by(it => it.replace("£", "").cut(' ').0.to_int() else panic("a number"))
  expect tab.texts(cells) == by_number and by_number != unsorted
}
