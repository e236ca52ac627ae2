// What Ilse says when a leg could be the end of the crossing.
import test_tabs { BrowserTab, css, open_tab }
import ./helpers { set_out, stores, travel }

with test_tabs

const warning =
  "If my count is right, that leg will be the end of us, but I know of none much safer."

// The leg that's marked as her pick, and whether she warns of it.
fn advice(tab: BrowserTab) -> (Text, Bool) {
  (tab.texts(css(".advised h3")).join(" and "), tab.screen().contains(warning))
}

test "Ilse doesn't pick crust that would wreck the wagon for the sake of a sweet well" {
  tab = set_out(number: 107)
  travel(tab, ["Tin Chapel"])
  tab.click("Ask about the well at Three Poles")
  expect stores(tab)[1..] == ["3 of 5", "2 of 4"]
  expect tab.is_visible("Review the crust toward Three Poles: soft 3–1")
  expect advice(tab) == ("Glass Hollow", false)

  tab.click("Mend a timber, 1 h 30 min")
  expect advice(tab) == ("Three Poles", false)
}

test "a leg that she has set aside doesn't make her pick a toss-up" {
  tab = set_out(number: 4)
  travel(tab, ["Tin Chapel"])
  tab.click("Ask about the wind toward Three Poles")
  tab.click("Ask about the wind toward Glass Hollow")
  expect tab.has_text(css(".counsel"), "I’d make for Glass Hollow.")
  expect not tab.has_text(css(".counsel"), "toss-up")
}

test "when she counts every leg a wreck, she ends on a warning, until a timber is mended" {
  tab = set_out(number: 4)
  travel(tab, ["Tin Chapel"])
  expect advice(tab) == ("Glass Hollow", false)
  tab.click("Ask about the crust toward Glass Hollow")
  expect advice(tab) == ("Three Poles", true)
  expect tab.texts(css(".counsel i"))[0].ends_with(". {warning}”")
  expect tab.texts(css(".counsel strong")) == [warning]

  tab.click("Mend a timber, 1 h 30 min")
  expect not tab.screen().contains(warning)
}

test "her warning goes when a doubt splits the count, and comes back with trust" {
  tab = set_out(number: 1)
  travel(tab, ["Gull Stones", "Three Poles"])
  tab.click("Ask about the crust toward Whalebone")
  expect stores(tab)[1] == "1 of 5"
  expect advice(tab) == ("Whalebone", true)

  tab.click("Review the wind toward Whalebone: dead 3–2")
  tab.click("Doubt Odo")
  expect tab.is_visible("Review the wind toward Whalebone: split 2–2")
  expect advice(tab) == ("Whalebone", false)
  tab.click("Doubt Odo")
  expect advice(tab) == ("Whalebone", true)
}

test "a trace that shows a shared source changes her pick, and lifts her warning" {
  tab = set_out(number: 42)
  travel(tab, ["Tin Chapel"])
  tab.click("Ask about the wind toward Glass Hollow")
  expect advice(tab) == ("Three Poles", true)
  tab.click("Says who, Odo?")
  expect advice(tab) == ("Glass Hollow", false)
}

// The first version picked Three Poles here, and this player followed it.
const wrecked_save = `{"seed":107,"has_begun":true,"moves":[{"sail":"tin_chapel"},"go_on",`
  + `{"ask":{"well":"three_poles"}},{"sail":"three_poles"}]}`

test "an old save opens at the same place, and her remark goes by the pick that she'd make today" {
  tab = open_tab("/")
  tab.store(:local, "hearsay-crossing", wrecked_save)
  tab.reload()
  expect tab.texts(css("h1")) == ["Wrecked short of Three Poles"]
  expect tab.has_text(css(".remark"), "would have made for Glass Hollow")
}
