// The page tests play crossing 58. Their answers were worked out by hand from a print of its world.
import test_tabs { BrowserTab, css, open_tab }

// Every leg of this route is clear, and only the wells at Idle Mill and Sunken Gate are dry.
pub const clear_route: List<Text> = [
  "Widow’s Cairn", "Old Anchor", "Whalebone", "Idle Mill", "Sunken Gate", "Port Amity",
]

pub fn set_out(number: Int = 58) -> BrowserTab {
  tab = open_tab("/")
  tab.type("Crossing no.", "{number}")
  tab.click("Set out")
  tab
}

// Sails for each place in turn, and goes on to the camp or the journal that follows.
pub fn travel(tab: BrowserTab, places: [Text]) {
  for place in places {
    tab.click("Sail for {place}")
    tab.click(css(".passage button.primary"))
  }
}

// The days gone, the casks and the timbers.
pub fn stores(tab: BrowserTab) -> List<Text> { tab.texts(css(".gauge dd:not(.pips)")) }

// What each asked topic's button reads, and then Ilse's pick.
pub fn plans(tab: BrowserTab) -> List<Text> {
  tab.texts(css(".standing")) + tab.texts(css(".advised h3"))
}

// The two sides of her count, for the topic that's shown.
pub fn sides(tab: BrowserTab) -> List<Text> { tab.texts(css(".count b")) }

// How many marks a map has for firm and soft crust, fair and dead wind, and sweet and dry wells.
pub fn marks(tab: BrowserTab, map: Str) -> List<Int> {
  kinds = ["crust.good", "crust.bad", "wind.good", "wind.bad", "well.good", "well.bad"]
  kinds.map(kind => Int(tab.count(css("{map} .{kind}"))))
}
