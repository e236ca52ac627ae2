import test_tabs { BrowserTab, open_tab }

pub fn set_out(number: Int) -> BrowserTab {
  tab = open_tab("/")
  tab.type("Crossing no.", "{number}")
  tab.click("Set out")
  tab
}
