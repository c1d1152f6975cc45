import test_tabs { BrowserTab, css }

pub fn open_morning(tab: BrowserTab, number: Int) {
  tab.click(css("[role=tab]:nth-of-type({number + 1})"))
}
