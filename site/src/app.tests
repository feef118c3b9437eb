import test_tabs { css, open_tab }

with test_tabs

test "the page opens on the sample machine" {
  tab = open_tab("/")
  expect tab.name_of(css(".machine")) == "The machine holds 39 packs, and its door is shut"
  expect tab.count(css(".slot")) == 12
}
