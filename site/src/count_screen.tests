import test_tabs { css, open_tab }
import ./driver { dates_in }

with test_tabs

test "counting down takes packs from the front, and lasts over a reload" {
  tab = open_tab("/")
  expect dates_in(tab, ".spiral:first-child") == ["2 Mar", "2 Mar", "4 Mar", "4 Mar"]
  tab.click("One fewer in A1")
  tab.reload()
  expect dates_in(tab, ".spiral:first-child") == ["2 Mar", "4 Mar", "4 Mar"]
  expect tab.texts(css("output")) == ["3 left", "2 left", "0 left"]
  expect tab.texts(css(".sold")) == ["3 of 6 sold", "4 of 6 sold", "6 of 6 sold"]
  expect tab.name_of(css(".machine")) == "The machine holds 38 packs, and its door is shut"
}

test "a count stays between nothing and the last load" {
  tab = open_tab("/")
  expect tab.is_disabled("One fewer in A3")
  tab.click("One more in A1")
  tab.click("One more in A1")
  expect tab.is_disabled("One more in A1")
}

test "she's told that nothing may be sold after the count" {
  expect open_tab("/").is_visible("Nothing may be sold between the count and the end of the visit.")
}
