import test_tabs { BrowserTab, css, wait }
import ../games { open_game, weekends }
import ../rules/shop { Offer }

with test_tabs

test "a voucher is listed as waiting, and then as flown" {
  tab = open_game([:set_offer(Offer { is_on_sale: false })])
  tab.click("Vouchers")
  third = css("tbody tr:nth-of-type(3) > *")
  expect tab.texts(third)
    == ["3", "Cleo Okafor", "83 kg", "1st, 2nd", "£200", "Mar wk 1, Y1", "Mar wk 1, Y2", "Waiting"]
  tab.click("Fly the weekend")
  expect tab.texts(third)[7] == "Flown in Buttercup"
  expect tab.texts(css(".tally")) == ["16 sold: 9 flown, 7 waiting, 0 refunded"]
}

test "a flown voucher names its own balloon" {
  tab = open_game([:buy(:duck), :hire, :set_offer(Offer { is_on_sale: false }), :fly])
  tab.click("Vouchers")
  expect tab.count(css("td", text: "Flown in Buttercup")) == 8
  expect tab.count(css("td", text: "Flown in Puddle")) == 1
}

test "an expired voucher shows its refund, with the apology" {
  tab = open_game([:dismiss, :set_offer(Offer { is_on_sale: false })] + weekends(45))
  tab.click("Vouchers")
  expect tab.count(css("td", text: "Refunded £344")) == 4
  expect tab.texts(css(".tally")) == ["16 sold: 0 flown, 12 waiting, 4 refunded"]
}

// Returns the numbers of the vouchers that are found.
fn search(tab: BrowserTab, typed: Str) -> List<Text> {
  tab.type("Search", typed)
  wait(1s)
  tab.texts(css("tbody tr > :first-child:not([colspan])"))
}

test "a weight or a price is found as it's shown, and by its bare number" {
  tab = open_game([])
  tab.click("Vouchers")
  for typed in ["83 kg", "83"] { expect search(tab, typed) == ["3", "14"] }
  for typed in ["£200", "200"] { expect search(tab, typed).size == 16 }
  expect search(tab, "£210") == []
}
