import test_tabs { css, open_tab }

with test_tabs

test "the page opens on a river with nothing built" {
  tab = open_tab("/")
  expect tab.attribute(css(".scene"), "aria-label")
    == "Your half reaches 0 at height 3. Wren's reaches 0 at height 5."
}
