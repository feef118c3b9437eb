import test_tabs { css, open_tab }
import ./driver { dates_in, prepare }

with test_tabs

test "a spiral that was found out of order is put right by the steps" {
  tab = open_tab("/")
  tab.click("Edit dates in A1")
  tab.type("Coil 1", "2027-03-09")
  tab.type("Coil 4", "")
  tab.click("Save")
  expect dates_in(tab, ".spiral:first-child") == ["9 Mar", "2 Mar", "4 Mar"]
  prepare(tab)
  tab.click("Read on")
  expect dates_in(tab, ".result") == ["4 Mar", "5 Mar", "5 Mar", "5 Mar", "5 Mar", "9 Mar"]
}

test "a blank between two packs is an empty coil, and the steps go by the real coils" {
  tab = open_tab("/")
  tab.click("Edit dates in A1")
  tab.type("Coil 2", "")
  tab.click("Save")
  expect tab.texts(css("output"))[0] == "3 left"
  prepare(tab)
  expect tab.texts(css(".to-pull, .to-move")) == [
    "Pull 1 dated Tue 2 Mar from coil 1.",
    "Move 2 dated Thu 4 Mar forward, from coils 3–4 to coils 1–2.",
  ]
}

test "canceling changes nothing" {
  tab = open_tab("/")
  tab.click("Edit dates in A1")
  tab.type("Coil 2", "")
  tab.click("Cancel")
  tab.click("Edit dates in A1")
  expect tab.value("Coil 2") == "2027-03-02"
}

test "a date with the wrong year is questioned" {
  tab = open_tab("/")
  tab.click("Edit dates in A1")
  tab.type("Coil 1", "2028-03-02")
  expect tab.is_visible("That's 367 days away. Is it right?")
}
