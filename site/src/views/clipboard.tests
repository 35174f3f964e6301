// A page test's clipboard never refuses, so test/clipboard.mjs tries that.
import test_tabs { css, open_tab }

test "Copy list and Copy plan each say that they've copied" with test_tabs {
  tab = open_tab("/")
  for label in ["Fill", "Idris is away", each("Copy list", "Copy plan")] { tab.click(label) }
  expect tab.is_visible("Copied as a checklist.") and tab.count(css(".toast")) == 1
}
