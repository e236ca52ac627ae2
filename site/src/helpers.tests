// What the page tests share. They play no. 58 unless they name another crossing.
import json { Json }
import test_tabs { BrowserTab, css, open_tab }
import ./rules/chart { Camp }
import ./rules/journey { Move }

// Every leg of this route is clear, and only the wells at Idle Mill and Sunken Gate are dry.
pub const clear_route: List<Text> = [
  "Widow’s Cairn", "Old Anchor", "Whalebone", "Idle Mill", "Sunken Gate", "Port Amity",
]

// The second leg of this route breaks two timbers, and the third breaks the rest.
pub const wrecking_route: List<Text> = ["Widow’s Cairn", "Glass Hollow", "Halfway Bell"]

pub fn set_out(number: Int = 58) -> BrowserTab {
  tab = open_tab("/")
  tab.type("Crossing no.", "{number}")
  tab.click("Set out")
  tab
}

// Sails for each place in turn, and goes on to the camp or the journal that follows.
pub fn travel(tab: BrowserTab, places: [Text]) {
  for place in places {
    tab.click("Sail for {place}")
    tab.click(css(".passage button.primary"))
  }
}

// The moves that `travel` would make.
pub fn travel_moves(places: [Text]) -> List<Move> {
  places.flat_map(place => {
    camp = Camp.all.first_where(other => other.label == place) else panic("there's no such camp")
    [Move.sail(camp), Move.go_on]
  })
}

pub fn trace_voices(tab: BrowserTab, names: [Text]) {
  for name in names { tab.click("Says who, {name}?") }
}

// Asks every question that's left at this camp.
pub fn ask_everything(tab: BrowserTab) {
  for leg in 1..=tab.count(css(".route")) {
    for subject in 1..=3 {
      question = css(".route:nth-child({leg}) .question:nth-child({subject}):not(.asked)")
      if tab.count(question) == 1 { tab.click(question) }
    }
  }
}

// In no. 14, this leaves the crew just after the first leg, with Caspar caught lying.
pub fn catch_caspar() -> BrowserTab {
  tab = set_out(number: 14)
  trace_voices(tab, ["Zeno", "Emeka", "Rosalba"])
  tab.click("Sail for Tin Chapel")
  tab
}

pub data BookPage {
  // Each traveler's name, and how often they were right, were honestly wrong and lied.
  records: List<Text>,

  // The name and the figure of each one whose "Heard" isn't 0, and then any line above the list.
  heard: List<Text>,
}

pub fn read_book(tab: BrowserTab) -> BookPage {
  tab.click("Travelers")
  (names, figures) = (tab.texts(css(".book .name")), tab.texts(css(".book .figure")))
  above = tab.texts(css(".book .most-heard"))
  tab.click("Close")

  records = List.filled_by(names.size, i => "{names[i]} {figures[4 * i..4 * i + 3].join(" ")}")
  heard = List.filled_by(names.size, i => "{names[i]} {figures[4 * i + 3]}")
  BookPage { records, heard: heard.filter(line => not line.ends_with(" 0")) + above }
}

pub fn line_naming(name: Str) -> Text {
  "Of the talk you’ve traced, more leads back to {name} than to anyone else."
}

// The days gone, the casks and the timbers.
pub fn stores(tab: BrowserTab) -> List<Text> { tab.texts(css(".gauge dd:not(.pips)")) }

// What each asked topic's button reads, and then Ilse's pick.
pub fn plans(tab: BrowserTab) -> List<Text> {
  tab.texts(css(".standing")) + tab.texts(css(".advised h3"))
}

// The two sides of her count, for the topic that's shown.
pub fn sides(tab: BrowserTab) -> List<Text> { tab.texts(css(".count b")) }

// How many marks a map has for firm and soft crust, fair and dead wind, and sweet and dry wells.
pub fn marks(tab: BrowserTab, map: Str) -> List<Int> {
  kinds = ["crust.good", "crust.bad", "wind.good", "wind.bad", "well.good", "well.bad"]
  kinds.map(kind => Int(tab.count(css("{map} .{kind}"))))
}

// The key and the fields are spelled out apart from game.stet's, so that a change there is noticed.
const save_key = "hearsay-crossing"

data Save { seed: Int, has_begun: Bool, moves: List<Move> }
Save is Json

// What today's page would save. A save that an older version wrote is kept as its literal text.
pub fn save(moves: [Move], number: Int = 58, has_begun: Bool = true) -> Text {
  json.encode(Save { seed: number, has_begun, moves })
}

// Writes the save as another tab would. A tab that's frozen doesn't hear of it.
pub fn store_save(tab: BrowserTab, text: Str, is_heard: Bool = true) {
  tab.store(:local, save_key, text, is_heard: is_heard)
}

pub fn stored_save(tab: BrowserTab) -> Text {
  tab.stored(:local, save_key) else panic("nothing has been saved")
}
