import test_tabs { css, open_tab }

with test_tabs

test "the cow flies on opening weekend, with a head in the basket for each passenger" {
  tab = open_tab("/")
  tab.click("Fly the weekend")
  expect tab.is_visible("1st weekend of April, year 1")
  expect tab.texts(css(".result")) == ["8 passengers flown", "1 passenger flown"]
  expect tab.count(css(".passenger")) == 9
}
