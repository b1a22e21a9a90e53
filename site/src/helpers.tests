import test_tabs { BrowserTab, open_tab, role }

// Opens the page, makes a stop and starts its count.
pub fn start_count() -> BrowserTab {
  tab = open_tab("/")
  tab.click("New stop")
  tab.click("Start the count")
  tab
}

pub fn time_shown(tab: BrowserTab) -> Text { tab.texts(role(:timer)).join("") }
