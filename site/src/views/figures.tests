import test_tabs { css, open_tab }
import ../pages { TopFigures, open_game, top_figures }

with test_tabs

test "the figures start from sixteen vouchers at £200" {
  expect top_figures(open_tab("/"))
    == TopFigures { cash: "£12,000", owed: "16", rating: "4.2 ★", worth: "£19,600" }
}

test "with the shop shut, a weekend costs £870 and flies nine of the sixteen" {
  tab = open_tab("/")
  tab.click("On sale")
  expect tab.is_visible("The shop is shut.")
  tab.click("Fly the weekend")
  expect top_figures(tab)
    == TopFigures { cash: "£11,130", owed: "7", rating: "4.2 ★", worth: "£20,530" }
}

test "the worth's tip says what it's made of" {
  tab = open_game([:buy(:duck)])
  expect top_figures(tab).worth == "£16,400"
  expect tab.attribute(css(".figures > :last-child"), "data-tip")
    == "Your score: cash, plus £15,600 for the herd, less £3,200 of unflown vouchers."
}
