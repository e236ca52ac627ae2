// Tabs share one save, and a tab that was frozen doesn't hear of the others' changes to it.
import test_tabs { css, open_tab }
import ./helpers {
  clear_route, save, set_out, store_save, stored_save, travel, travel_moves, wrecking_route,
}

with test_tabs

test "two tabs share one evening, and one wagon" {
  first = set_out()
  second = open_tab("/")
  first.click("Ask about the wind toward Tin Chapel")
  second.click("Says who, Caspar?")
  expect first.is_visible("3 h 15 min till midnight")
    and second.is_visible("3 h 15 min till midnight")
  travel(second, ["Gull Stones"])
  expect first.texts(css("h1")) == ["Gull Stones"]
  expect first.texts(css(".talk h2")) == second.texts(css(".talk h2"))
}

test "a tab that missed the end of the evening doesn't get its answers for nothing" {
  tab = set_out()
  spender = open_tab("/", browser: "other")
  store_save(spender, stored_save(tab))
  spender.click("Says who, Caspar?")
  for place in ["Gull Stones", "Widow’s Cairn", "Tin Chapel"] {
    spender.click("Ask about the crust toward {place}")
    spender.click("Ask about the wind toward {place}")
  }

  spender.click("Ask about the well at Widow’s Cairn")

  // A frozen tab doesn't hear of another's moves, so its last question still looks affordable.
  store_save(tab, stored_save(spender), is_heard: false)
  tab.click("Ask about the well at Tin Chapel")
  expect tab.is_visible("15 min till midnight")
  expect tab.texts(css(".night text")) == spender.texts(css(".night text"))
  expect tab.texts(css(".talk h2")) == ["“Is there water at Widow’s Cairn?”"]
}

test "a tab that missed the start of another crossing doesn't sail its wagon" {
  tab = set_out()
  store_save(tab, save([], number: 7), is_heard: false)
  tab.click("Sail for Tin Chapel")
  expect tab.is_visible("no. 7") and tab.texts(css("h1")) == ["Last Grass"]
}

test "a question about giving up that was left open doesn't erase another tab's journal" {
  first = set_out()
  second = open_tab("/")
  first.click("Give up")
  travel(second, clear_route)
  first.click("Turn back")
  expect second.texts(css("h1")) == ["Port Amity, in 6 days"]
}

test "a tab that missed the start of a crossing doesn't set out over it" {
  tab = open_tab("/")
  newer = save(travel_moves(["Tin Chapel"]), number: 7)
  store_save(tab, newer, is_heard: false)
  tab.click("Set out")
  expect tab.texts(css("h1")) == ["Tin Chapel"]
}

test "a tab that missed a second try at the same salt doesn't sail from a camp it isn't showing" {
  tab = set_out()
  travel(tab, ["Widow’s Cairn"])
  newer = save(travel_moves(["Gull Stones"]))
  store_save(tab, newer, is_heard: false)
  tab.click("Sail for Old Anchor")
  expect tab.texts(css("h1")) == ["Gull Stones"]
}

const not_begun = save([], number: 1, has_begun: false)
const needing_repair = save(travel_moves(wrecking_route[..2]))
const wrecked = save(travel_moves(wrecking_route))

// Each way to change the save, with a save whose screen offers it.
const changes: List<(Text, List<Text>)> = [
  (not_begun, ["Set out"]),
  (save([]), ["Ask about the wind toward Tin Chapel"]),
  (save([]), ["Says who, Caspar?"]),
  (save([]), ["Doubt Caspar"]),
  (save([]), ["Believe Caspar"]),
  (save([]), ["Sail for Tin Chapel"]),
  (save([]), ["Give up", "Turn back"]),
  (save([:sail(:tin_chapel)]), ["Make camp"]),
  (needing_repair, ["Mend a timber, 1 h 30 min"]),
  (wrecked, ["A new crossing"]),
  (wrecked, ["Cross this salt again"]),
]

test "a press changes the save only if the tab was showing it, and otherwise the tab catches up" {
  set_time_limit(120s)
  (shown, presses) = changes[each(0..changes.size)]
  newest = each(shown, not_begun, save([], number: 7), save([:sail(:gull_stones)]))
  tab = open_tab("/")
  store_save(tab, shown)
  store_save(tab, newest, is_heard: false)
  for label in presses { tab.click(label) }

  expect (stored_save(tab) != newest) == (shown == newest)
  expect tab.texts(css("header, h1")) == open_tab("/").texts(css("header, h1"))
}

test "a journal that gives way to a shorter one doesn't stay open at an evening that it lacks" {
  tab = set_out()
  travel(tab, clear_route)
  tab.click("Sunken Gate")
  store_save(tab, wrecked)
  expect tab.texts(css(".matter h3")) == ["The well at Gull Stones was dry"]
}

test "whatever a tab was looking at, it catches up to just what a new tab would show" {
  set_time_limit(120s)
  (shown, label) =
    each((save([]), "Ask about the wind toward Tin Chapel"), (wrecked, "Glass Hollow"))
  tab = open_tab("/")
  store_save(tab, shown)
  tab.click(label)

  // This route ends in a wreck too, by other camps.
  route: List<Text> = [
    "Gull Stones", "Old Anchor", "Whalebone", "Idle Mill", "Sunken Gate", "Reedmouth",
  ]
  moves = travel_moves(route)
  store_save(tab, save(moves[..each(0, 1, 2, moves.size)]))
  expect tab.screen() == open_tab("/").screen()
}
