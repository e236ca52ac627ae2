import test_tabs { css }
import ./helpers { clear_route, marks, set_out, stores, travel, wrecking_route }

with test_tabs

const late_route: List<Text> = [
  "Tin Chapel", "Three Poles", "Whalebone", "Idle Mill", "Sunken Gate", "Port Amity",
]

const thirsty_route: List<Text> = [
  "Gull Stones", "Old Anchor", "Whalebone", "Idle Mill", "Sunken Gate",
]

test "the true map is the same whichever way you went" {
  tab = set_out()
  travel(tab, each(clear_route, late_route, wrecking_route))
  expect marks(tab, ".actual .map") == [23, 15, 26, 12, 11, 4]
  expect tab.texts(css(".actual .well.bad + text"))
    == ["Gull Stones", "Halfway Bell", "Idle Mill", "Sunken Gate"]
}

test "a perfect crossing is called one" {
  tab = set_out()
  travel(tab, clear_route)
  expect tab.texts(css("h1")) == ["Port Amity, in 6 days"]
  expect tab.is_visible("Nobody could have crossed it faster.")
  expect tab.count(css(".quickest")) == 0
  tab.click("A new crossing")
  expect tab.is_visible("Set out")
}

test "a late crossing is shown the quick way" {
  tab = set_out()
  travel(tab, late_route)
  expect tab.texts(css("h1")) == ["Port Amity, 1 day late"]
  expect tab.texts(css(".actual figcaption")) == [
    "It could be done in 6 days, by Widow’s Cairn, Old Anchor, Whalebone, Idle Mill, Sunken Gate and Port Amity.",
  ]
}

test "a crew that's already late sails on, and isn't offered a question about a harbor's well" {
  tab = set_out()
  travel(tab, ["Gull Stones", "Three Poles", "Pink Pans", "Two Sisters", "Crow’s Rest"])
  expect tab.is_visible("Camp 6 of 6") and stores(tab)[0] == "9 of 8"
  expect tab.texts(css(".route h3")) == ["Highwater", "Port Amity"]
  for leg in 1..=2 {
    expect tab.texts(css(".route:nth-child({leg}) .subject")) == ["crust", "wind"]
  }

  travel(tab, ["Highwater"])
  expect tab.texts(css("h1")) == ["Highwater, 2 days late"]
  expect tab.has_text(css(".epilogue"), "The doctor thanks you")
}

test "an arrival on the eighth day keeps the promise, and is still shown the quick way" {
  tab = set_out()
  travel(tab, ["Gull Stones", "Three Poles", "Whalebone", "Idle Mill", "Crow’s Rest", "Highwater"])
  expect tab.texts(css("h1")) == ["Highwater, in 8 days"]
  expect tab.has_text(css(".epilogue"), "You’ve kept your word")
  expect tab.texts(css(".actual figcaption"))[0].starts_with("It could be done in 6 days")
}

test "the true map draws the route that its caption names" {
  (number, route) = each((58, late_route), (2, ["Tin Chapel", "Three Poles"]))
  tab = set_out(number: number)
  travel(tab, route)
  expect tab.is_visible("quickest route") and tab.count(css(".rumored .quickest")) == 0
  drawn = tab.attribute(css(".actual .quickest"), "d")
  (_, some(named)) = tab.texts(css(".actual figcaption"))[0].cut_text(", by ")
    else panic("the caption names a route")

  // Sailing by those names leaves a track along the very same line.
  tab.click("Cross this salt again")
  travel(
    tab,
    named.replace(".", "").replace(" and ", ", ").split_text(", ").map(name => Text(name)),
  )
  expect tab.attribute(css(".actual .track"), "d") == drawn
}

test "the water can give out on the last leg" {
  tab = set_out()
  travel(tab, thirsty_route)
  tab.click("Mend a timber, 1 h 30 min")
  tab.click("Sail for Reedmouth")
  expect tab.texts(css("h1")) == ["Out of water short of Reedmouth"]
  tab.click("Open the journal")
  expect tab.texts(css("h1")) == ["The casks ran dry"]
}

test "the water can give out at a dry well, after a clear leg" {
  tab = set_out()
  travel(tab, ["Gull Stones", "Three Poles", "Halfway Bell", "Idle Mill"])
  tab.click("Sail for Sunken Gate")
  expect tab.texts(css("h1")) == ["Out of water at Sunken Gate"]
  expect tab.texts(css(".remark")) == ["“We should have thought more about water,” Ilse whispers."]
  expect tab.texts(css(".finding h3"))
    == ["The crust was firm", "The wind was fair", "The well was dry"]
  tab.click("Open the journal")
  expect tab.texts(css("h1")) == ["The casks ran dry"]
  expect tab.texts(css(".epilogue"))[0].starts_with("A mule train finds you")
}

test "a wrecked crew never sees the well, and can try the same salt again" {
  tab = set_out()
  travel(tab, wrecking_route[..2])
  tab.click("Sail for Halfway Bell")
  expect tab.texts(css(".finding h3")) == ["The crust was soft", "The wind was dead"]
  tab.click("Open the journal")
  expect tab.has_text(css(".epilogue"), "You walk back to Glass Hollow")

  // The track stops short of Halfway Bell, which is at (348, 159).
  expect tab.attribute(css(".actual .track"), "d")
    == "M44 138L148 158M148 158L255 259M255 259L310 199"
  tab.click("Cross this salt again")
  expect stores(tab) == ["0 of 8", "5 of 5", "4 of 4"]
    and tab.texts(css(".standing")) == ["sweet 3–2"]
}

test "the rumored map keeps its mistakes, even where the crew saw better" {
  tab = set_out()
  tab.click("Says who, Mirren?")
  tab.click("Ask about the crust toward Tin Chapel")
  tab.click("Ask about the crust toward Widow’s Cairn")
  tab.click("Ask about the wind toward Tin Chapel")
  travel(tab, wrecking_route)

  // The wells at Glass Hollow and Halfway Bell were overheard to be dry, and only the second is.
  expect marks(tab, ".rumored .map") == [1, 1, 0, 1, 0, 2]
  expect tab.texts(css(".rumored .well.bad + text")) == ["Glass Hollow", "Halfway Bell"]
  expect tab.count(css(".rumored .error")) == 2
  expect tab.count(css(`.rumored [transform="translate(85 183)"] > .wind.bad`)) == 1
  expect tab.is_visible(
    "You heard talk of 6 things. Ilse’s count had 3 right, 2 wrong and 1 undecided."
  )
}

test "the journal follows each report to its beginning, whether or not you did" {
  tab = set_out()
  tab.click("Says who, Caspar?")
  tab.click("Ask about the crust toward Widow’s Cairn")
  travel(tab, wrecking_route)
  expect tab.texts(css(".matter h3"))
    == ["The well at Gull Stones was dry", "The crust toward Widow’s Cairn was firm"]
  expect tab.texts(css(".matter p")) == [
    "lie Sefu the inn tout knew better, and called it sweet.",
    "right Caspar the midwife saw it up close, since the storm, and called it dry. You traced this one.",
    "right Farid the salvager saw it up close, since the storm, and called it dry.",
    "outdated Jorun the plank seller saw it before the storm, and called it soft.",
    "outdated Farid the salvager saw it before the storm, and called it soft.",
  ]

  tab.click("Widow’s Cairn")
  expect tab.texts(css(".verdict")) == ["mistaken", "right"]
  expect tab.attribute(css(".lineage"), "aria-label")
    == "Kesi told Quill, Quill told Caspar, Quill told Zeno"
}

test "the ledger credits each story to whoever began it" {
  tab = set_out()
  tab.click("Ask about the crust toward Widow’s Cairn")
  travel(tab, wrecking_route)
  expect tab.is_visible("The 17 reports that you heard came down to 8 sightings and 2 lies.")

  // The columns are right, outdated, mistaken, lies and times heard.
  expect tab.texts(css(".ledger tbody tr")) == [
    "Sefu the inn tout 0 0 0 2 5",
    "Kesi the stargazer 0 0 1 0 4",
    "Farid the salvager 1 1 0 0 2",
    "Jorun the plank seller 1 1 0 0 2",
    "Zeno the ox drover 1 0 0 0 2",
    "Caspar the midwife 2 0 0 0 2",
  ]
}

test "the ledger can be sorted by name, and each traveler keeps their trade and figures" {
  tab = set_out()
  travel(tab, wrecking_route)
  rows = css(".ledger tbody tr")
  by_heard = tab.texts(rows)
  expect by_heard[..2] == ["Sefu the inn tout 0 0 0 2 5", "Kesi the stargazer 0 0 1 0 4"]

  tab.click("Began with")
  by_name = tab.texts(rows)
  expect by_name.map(row => Text(row.cut(' ').0))
    == ["Caspar", "Farid", "Jorun", "Kesi", "Sefu", "Zeno"]
  expect by_name == by_heard.sorted()
  tab.click("Began with")
  expect tab.texts(rows) == by_name.reversed()
}
