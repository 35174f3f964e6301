// What has to be in sight, as Chromium lays the page out.
import test_tabs { BrowserTab, css, open_tab, wait }

with test_tabs

fn click_on_map(tab: BrowserTab, path: Str) { tab.click(css(".treemap [aria-label='{path}']")) }

fn resize(tab: BrowserTab, width: Int, height: Int) {
  tab.resize(width, height)
  wait(100ms)
}

// Nothing in the panel scrolls sideways, and no cell is too narrow for what it holds.
fn expect_table_fits(tab: BrowserTab, panel: Str) {
  expect not tab.overflows_horizontally(css("{panel}, {panel} div"))
  expect not tab.overflows_horizontally(css("{panel} td, {panel} td > span"))
}

test "neither table scrolls sideways or cuts off a figure, on a phone or a small laptop" {
  set_time_limit(120s)
  (tab, panel) = (open_tab("/"), each(".loads", ".changes"))
  for path in ["", "server", "server/api/billing"] {
    if path != "" { click_on_map(tab, path) }
    for width in [320, 390, 1060, 1080, 1280] {
      resize(tab, width, 800)
      expect_table_fits(tab, panel)
    }
  }
}
