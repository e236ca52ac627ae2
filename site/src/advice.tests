// What Ilse says when a leg could be the end of the crossing, or make it late, and what she says
// after it.
import test_tabs { BrowserTab, css, open_tab }
import ./helpers { ask_everything, set_out, store_save, stores, travel }

with test_tabs

const warning =
  "If my count is right, that leg will be the end of us, but I know of none much safer."

const late_warning = "If my count is right, that leg will make us late."

fn ask_everything_at(number: Int, route: [Text]) -> BrowserTab {
  tab = set_out(number: number)
  travel(tab, route)
  ask_everything(tab)
  tab
}

// The leg that's marked as her pick, and then whatever she says in bold.
fn pick_and_warnings(tab: BrowserTab) -> List<Text> {
  bold = tab.texts(css(".counsel strong"))
  expect tab.screen().contains(warning) == bold.has(warning)
  tab.texts(css(".advised h3")) + bold
}

test "Ilse doesn't pick crust that would wreck the wagon for the sake of a sweet well" {
  tab = set_out(number: 107)
  travel(tab, ["Tin Chapel"])
  tab.click("Ask about the well at Three Poles")
  expect stores(tab)[1..] == ["3 of 5", "2 of 4"]
  expect tab.is_visible("Review the crust toward Three Poles: soft 3–1")
  expect pick_and_warnings(tab) == ["Glass Hollow"]

  tab.click("Mend a timber, 1 h 30 min")
  expect pick_and_warnings(tab) == ["Three Poles"]
}

test "a leg that she has set aside doesn't make her pick a toss-up" {
  tab = set_out(number: 4)
  travel(tab, ["Tin Chapel"])
  tab.click("Ask about the wind toward Three Poles")
  tab.click("Ask about the wind toward Glass Hollow")
  expect tab.has_text(css(".counsel"), "I’d make for Glass Hollow.")
  expect not tab.has_text(css(".counsel"), "toss-up")
}

test "when she counts every leg a wreck, she ends on a warning, until a timber is mended" {
  tab = set_out(number: 4)
  travel(tab, ["Tin Chapel"])
  expect pick_and_warnings(tab) == ["Glass Hollow"]
  tab.click("Ask about the crust toward Glass Hollow")
  expect pick_and_warnings(tab) == ["Three Poles", warning]
  expect tab.texts(css(".counsel i"))[0].ends_with(". {warning}”")

  tab.click("Mend a timber, 1 h 30 min")
  expect not tab.screen().contains(warning)
}

test "her warning goes when a doubt splits the count, and comes back with trust" {
  tab = set_out(number: 1)
  travel(tab, ["Gull Stones", "Three Poles"])
  tab.click("Ask about the crust toward Whalebone")
  expect stores(tab)[1] == "1 of 5"
  expect pick_and_warnings(tab) == ["Whalebone", warning]

  tab.click("Review the wind toward Whalebone: dead 3–2")
  tab.click("Doubt Odo")
  expect tab.is_visible("Review the wind toward Whalebone: split 2–2")
  expect pick_and_warnings(tab) == ["Whalebone"]
  tab.click("Doubt Odo")
  expect pick_and_warnings(tab) == ["Whalebone", warning]
}

test "a trace that shows a shared source changes her pick to one that we'd survive" {
  tab = set_out(number: 42)
  travel(tab, ["Tin Chapel"])
  tab.click("Ask about the wind toward Glass Hollow")
  expect pick_and_warnings(tab) == ["Three Poles", warning]
  tab.click("Says who, Odo?")

  // She still counts that wind dead, and there's no day to spare.
  expect pick_and_warnings(tab) == ["Glass Hollow", late_warning]
}

test "with no day to spare, she warns that a calm will make us late, by her count or on trust" {
  tab = ask_everything_at(38, ["Gull Stones", "Three Poles"])
  expect stores(tab)[0] == "4 of 8"
  expect pick_and_warnings(tab) == ["Pink Pans", late_warning]
  expect tab.texts(css(".counsel i"))[0].ends_with(". {late_warning}”")

  tab.click("Review the wind toward Pink Pans: dead 4–1")
  tab.click("Believe Wren")
  expect pick_and_warnings(tab)
    == ["Pink Pans", "If you and I are right, that leg will make us late."]
  tab.click("Believe Greta")
  expect pick_and_warnings(tab) == ["Pink Pans"]
}

test "with one day to spare, she warns of a leg that would cost two" {
  tab = ask_everything_at(14, ["Widow’s Cairn"])
  expect stores(tab)[0] == "2 of 8"
  expect tab.has_text(css(".counsel"), "the crust is soft, the wind is dead")
  expect pick_and_warnings(tab) == ["Old Anchor", late_warning]
}

test "she doesn't warn of a calm that there's a day to spare for" {
  tab = ask_everything_at(6, ["Gull Stones"])
  expect stores(tab)[0] == "2 of 8"
  expect tab.has_text(css(".counsel"), "the crust is firm, the wind is dead")
  expect pick_and_warnings(tab) == ["Old Anchor"]
}

test "she doesn't warn of a promise that's already lost" {
  tab = ask_everything_at(38, ["Tin Chapel", "Three Poles"])
  expect stores(tab)[0] == "5 of 8"
  expect tab.has_text(css(".counsel"), "the wind is dead")
  expect pick_and_warnings(tab) == ["Pink Pans"]
}

test "when her pick would be the end of us, she says nothing of being late" {
  tab = ask_everything_at(1, ["Gull Stones", "Three Poles"])
  expect stores(tab)[..2] == ["4 of 8", "1 of 5"]
  expect pick_and_warnings(tab) == ["Halfway Bell", warning]
}

const blame =
  "“I’d have come this way too,” says Ilse. “I can count them. I can’t make them right.”"

const no_blame = "“I’d have come this way too,” says Ilse. “I knew of nothing better.”"

test "she doesn't blame witnesses who warned her of the calm, for a well that was better" {
  tab = ask_everything_at(6, [])
  expect tab.is_visible("Review the wind toward Gull Stones: dead 4–0")
  expect tab.has_text(css(".counsel"), "the well is dry")
  tab.click("Sail for Gull Stones")
  expect tab.texts(css(".finding h3"))
    == ["The crust was firm", "The wind was dead", "The well was sweet"]
  expect tab.texts(css(".remark")) == [no_blame]
}

test "Ilse doesn't blame witnesses whom nobody asked" {
  tab = set_out()
  travel(tab, ["Gull Stones"])
  tab.click("Sail for Old Anchor")
  expect tab.texts(css(".finding li")).all(line => line == "You never asked.")
  expect tab.has_text(css(".remark"), "I’d have come this way too")
  expect not tab.has_text(css(".remark"), "I can’t make them right")
}

test "she blames the witnesses for a dry well that she counted sweet" {
  tab = ask_everything_at(18, [])
  expect tab.has_text(css(".counsel"), "the wind is dead and the well is sweet")
  tab.click("Sail for Widow’s Cairn")
  expect tab.texts(css(".finding h3"))[1..] == ["The wind was dead", "The well was dry"]
  expect tab.texts(css(".remark")) == [blame]
}

test "after a fine run, she asks what you heard, or keeps quiet if the leg was her pick" {
  tab = set_out()
  tab.click("Sail for Widow’s Cairn")
  expect tab.texts(css("h1")) == ["A fine run to Widow’s Cairn"]
  expect tab.texts(css(".remark")) == [
    "“I’d have made for Gull Stones,” says Ilse. “You must tell me what you heard that I didn’t.”",
  ]

  tab.click("Make camp")
  tab.click("Sail for Old Anchor")
  expect tab.texts(css(".remark"))
    == ["This was the leg that Ilse picked, and she takes some trouble not to mention it."]
}

// The first version picked Three Poles here, and this player followed it.
const wrecked_save = `{"seed":107,"has_begun":true,"moves":[{"sail":"tin_chapel"},"go_on",`
  + `{"ask":{"well":"three_poles"}},{"sail":"three_poles"}]}`

test "an old save opens at the same place, and her remark goes by the pick that she'd make today" {
  tab = open_tab("/")
  store_save(tab, wrecked_save)
  tab.reload()
  expect tab.texts(css("h1")) == ["Wrecked short of Three Poles"]
  expect tab.has_text(css(".remark"), "would have made for Glass Hollow")
}
