// Setting out, sailing a leg, giving up, and opening a save.
import test_tabs { css, open_tab }
import ./helpers {
  clear_route, marks, save, set_out, store_save, stored_save, stores, travel, wrecking_route,
}

with test_tabs

test "a crossing begins at Last Grass, and is still there after a reload" {
  tab = set_out(number: 7)
  tab.reload()
  expect tab.texts(css("h1")) == ["Last Grass"]
}

test "nobody sets out on a crossing that doesn't exist" {
  tab = open_tab("/")
  expect not tab.is_disabled("Set out")
  tab.type("Crossing no.", each("", "0", "100000", "salt"))
  tab.press("enter")
  expect tab.is_disabled("Set out") and tab.texts(css("h1")) == ["Hearsay Across the Salt"]
}

test "a calm and a dry well cost what the story says" {
  tab = set_out()
  expect stores(tab) == ["0 of 8", "5 of 5", "4 of 4"]
  tab.click("Sail for Gull Stones")
  expect tab.texts(css("h1")) == ["A long haul to Gull Stones"] and tab.is_focused(css("h1"))
  expect tab.has_text(css(".story"), "haul for an extra day")
  expect tab.has_text(css(".story"), "lands with a clack")
  expect tab.has_text(css(".remark"), "I’d have come this way too")
  expect tab.has_text(css(".remark"), "I can’t make them right")
  expect tab.texts(css(".costs dd")) == ["0 → 2", "5 → 3", "still 4"]
  expect tab.count(css(".gusts")) == 0 and tab.count(css(".mud")) == 0

  tab.click("Make camp")
  expect stores(tab) == ["2 of 8", "3 of 5", "4 of 4"] and tab.count(css(".pips .lit")) == 9
  expect tab.texts(css(".route h3")) == ["Old Anchor", "Three Poles"]
  expect tab.has_text(css(".route:last-child .where"), "southeast")
}

test "soft crust in a fair wind is drawn and charged for" {
  tab = set_out()
  travel(tab, clear_route[..3])
  tab.click("Sail for Two Sisters")
  expect tab.texts(css("h1")) == ["Through the crust to Two Sisters"]
  expect tab.texts(css(".costs dd")) == ["3 → 5", "still 5", "4 → 2"]
  expect tab.count(css(".gusts")) == 1 and tab.count(css(".mud")) == 1
}

test "soft crust in a calm takes three days" {
  tab = set_out()
  travel(tab, ["Widow’s Cairn"])
  tab.click("Sail for Glass Hollow")
  expect tab.texts(css("h1")) == ["Three bitter days to Glass Hollow"]
  expect tab.texts(css(".costs dd")) == ["1 → 4", "5 → 4", "4 → 2"]
}

test "a reload doesn't take back a leg" {
  tab = set_out()
  tab.click("Sail for Tin Chapel")
  tab.reload()
  expect tab.texts(css("h1")) == ["A long haul to Tin Chapel"]
  expect tab.has_text(css(".remark"), "would have made for Gull Stones")
}

test "giving up asks first" {
  tab = set_out()
  tab.click("Give up")
  tab.click("Keep going")
  expect tab.texts(css("h1")) == ["Last Grass"]
  tab.click("Give up")
  tab.click("Turn back")
  expect tab.is_visible("Set out")
}

test "a damaged save starts afresh" {
  tab = set_out()
  store_save(tab, each("salt", `{"seed":0,"has_begun":true}`))
  tab.reload()
  expect tab.is_visible("Set out")
}

test "a leg shows who was right, and a liar who was traced is remembered" {
  tab = set_out()
  tab.click("Says who, Brida?")
  expect tab.count(css(".caution")) == 1
  tab.click("Sail for Gull Stones")
  expect tab.texts(css(".finding h3"))
    == ["The crust was firm", "The wind was dead", "The well was dry"]
  expect tab.texts(css(".finding li")) == [
    "You never asked.",
    "You never asked.",
    "Right: Caspar.",
    "Right: Farid.",
    "Wrong: Sefu known liar, repeated by Mirren, Quill and Brida. That was a lie.",
  ]

  tab.click("Make camp")
  tab.click("Ask about the well at Three Poles")
  tab.click("Says who, Yusra?")
  expect tab.is_visible("You’ve caught Sefu lying before.")
}

test "a lie that wasn't traced stays hidden after the leg" {
  tab = set_out()
  tab.click("Sail for Gull Stones")
  expect tab.texts(css(".finding li"))[4..] == ["Wrong: Mirren.", "Wrong: Quill.", "Wrong: Brida."]
}

test "saved moves that were never possible are skipped" {
  tab = set_out()
  store_save(tab, save([:go_on, :trace(99_999), :sail(:reedmouth), :sail(:tin_chapel)]))
  tab.reload()
  expect tab.texts(css("h1")) == ["A long haul to Tin Chapel"]
}

// The first version wrote this save, which has every kind of move. Don't edit it.
const first_version_save = `{"seed":58,"has_begun":true,"moves":[{"trace":25},{"judge":[19,true]},`
  + `{"ask":{"crust":{"from":"last_grass","to":"widows_cairn"}}},`
  + `{"ask":{"wind":{"from":"last_grass","to":"tin_chapel"}}},{"ask":{"well":"tin_chapel"}},`
  + `{"sail":"widows_cairn"},"go_on",{"sail":"glass_hollow"},"go_on","mend"]}`

test "a save from the first version opens where it was left" {
  tab = open_tab("/")
  store_save(tab, first_version_save)
  tab.reload()
  expect tab.texts(css("h1")) == ["Glass Hollow"] and tab.is_visible("2 h 30 min till midnight")
  expect stores(tab) == ["4 of 8", "4 of 5", "3 of 4"]
  expect marks(tab, ".map") == [1, 1, 1, 2, 3, 1]

  // It takes both the trace and the doubt to leave one witness on each side.
  expect tab.texts(css(".map .well.disputed + text")) == ["Gull Stones"]
}

// The version that still called a doubt `judge` wrote this save, which has every kind of move that
// it knew. Don't edit it.
const judging_version_save =
  `{"seed":58,"has_begun":true,"moves":[{"trace":25},{"judge":[19,true]},`
    + `{"believe":[21,true]},{"be_wary":["mirren",true]},{"ask":{"well":"tin_chapel"}},`
    + `{"sail":"widows_cairn"},"go_on",{"sail":"glass_hollow"},"go_on","mend"]}`

test "every kind of move is saved just as earlier versions spelled it" {
  tab = set_out()
  for label in ["Says who, Brida?", "Doubt Caspar", "Believe Farid"] { tab.click(label) }
  for label in ["Travelers", "Be wary of Mirren", "Close"] { tab.click(label) }
  tab.click("Ask about the well at Tin Chapel")
  travel(tab, wrecking_route[..2])
  tab.click("Mend a timber, 1 h 30 min")
  expect stored_save(tab) == judging_version_save
  before = tab.screen()
  tab.reload()
  expect tab.screen() == before
}

test "the game can be played when the browser won't save it" {
  tab = set_out()
  tab.set_storage_full(true)
  travel(tab, ["Gull Stones"])
  expect tab.texts(css("h1")) == ["Gull Stones"]
}

test "nothing that can be pressed breaks the page" {
  set_time_limit(120s)
  tab = set_out(number: each(1, 58, 99_999))
  tab.run_random_steps(80)
}
