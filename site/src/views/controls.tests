// The forecast and the advice. See ../run.tests for Run, and invitation.tests for the reporter.
import test_tabs { css }
import ../pages { open_game }
import ../rules/moves { terms, weekends }

with test_tabs

test "the forecast moves on with the weekends, and is only sure of the first" {
  tab = open_game(weekends(2))
  expect tab.texts(css(".forecast small")) == ["Apr wk 3", "Apr wk 4", "May wk 1", "May wk 2"]
  expect tab.texts(css(".forecast span")).map(it => it.ends_with("?")) == [false, true, true, true]
}

test "the advice on overselling drops each thing that has been done" {
  tab = open_game(terms(validity: :season) + weekends(23))
  oversold = "You've promised more than the mornings can deliver. You could"
  expect tab.texts(css(".advice")) == ["{oversold} extend, buy back, sell less or add a balloon."]
  tab.click("On sale")
  tab.click("Extend 11 for £220")
  expect tab.texts(css(".advice")) == ["{oversold} buy back or add a balloon."]
}
