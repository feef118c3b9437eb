import test_tabs { css, open_tab }
import ./driver { dates_in, prepare }

with test_tabs

test "a spiral that was found out of order is put right by the steps" {
  tab = open_tab("/")
  tab.click("Edit dates in A1")
  tab.type("Coil 1", "2027-03-09")
  tab.type("Coil 4", "")
  tab.click("Save")
  expect dates_in(tab, ".spiral:first-child") == ["9 Mar", "2 Mar", "4 Mar"]
  prepare(tab)
  tab.click("Read on")
  expect dates_in(tab, ".result") == ["4 Mar", "5 Mar", "5 Mar", "5 Mar", "5 Mar", "9 Mar"]
}

test "a blank between two packs can't be saved, and canceling changes nothing" {
  tab = open_tab("/")
  tab.click("Edit dates in A1")
  tab.type("Coil 2", "")
  expect tab.is_disabled("Save")
  tab.click("Cancel")
  tab.click("Edit dates in A1")
  expect tab.value("Coil 2") == "2027-03-02"
}
