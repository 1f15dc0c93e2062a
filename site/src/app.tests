import test_tabs { css, open_tab }

with test_tabs

test "the picture shows the wine on its sediment, and hides the tanks that aren't checked" {
  tab = open_tab("/")
  expect tab.attribute(css(".tank-one .blend"), "height") == "104"
  expect tab.attribute(css(".tank-one .blend"), "fill") == "#b01e45"
  expect tab.count(css(".tank-one .sediment")) == 1 and tab.count(css(".tank-three .blend")) == 0
}
