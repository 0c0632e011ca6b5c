import test_tabs { css, open_tab }
import ./helpers { play, text_of }

test "the chart marks your cards and the played ones, but not Wren's" with test_tabs {
  tab = open_tab("/")
  play(tab, "build 4/4/+2")
  expect text_of(tab, "td.is-played") == "1 | 4"
  expect text_of(tab, "td.is-yours") == "1 | 1 | 3 | 2"
  expect text_of(tab, "tbody tr:nth-child(3) td") == "4 | 2 | 1 | 3 | 2"
  expect tab.count(css("td.is-unseen")) == 14
  expect tab.count(css(".card-back")) == 4
}
