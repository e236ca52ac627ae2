// What Ilse says when a leg could be the end of the crossing.
import test_tabs { css, open_tab }
import ./helpers { set_out, stores, travel }

with test_tabs

test "Ilse doesn't pick crust that would wreck the wagon for the sake of a sweet well" {
  tab = set_out(number: 107)
  travel(tab, ["Tin Chapel"])
  tab.click("Ask about the well at Three Poles")
  expect stores(tab)[1..] == ["3 of 5", "2 of 4"]
  expect tab.is_visible("Review the crust toward Three Poles: soft 3–1")
  expect tab.texts(css(".advised h3")) == ["Glass Hollow"]

  tab.click("Mend a timber, 1 h 30 min")
  expect tab.texts(css(".advised h3")) == ["Three Poles"]
}

test "a leg that she has set aside doesn't make her pick a toss-up" {
  tab = set_out(number: 4)
  travel(tab, ["Tin Chapel"])
  tab.click("Ask about the wind toward Three Poles")
  tab.click("Ask about the wind toward Glass Hollow")
  expect tab.has_text(css(".counsel"), "I’d make for Glass Hollow.")
  expect not tab.has_text(css(".counsel"), "toss-up")
}

// The first version picked Three Poles here, and this player followed it.
const wrecked_save = `{"seed":107,"has_begun":true,"moves":[{"sail":"tin_chapel"},"go_on",`
  + `{"ask":{"well":"three_poles"}},{"sail":"three_poles"}]}`

test "an old save opens at the same place, and her remark goes by the pick that she'd make today" {
  tab = open_tab("/")
  tab.store(:local, "hearsay-crossing", wrecked_save)
  tab.reload()
  expect tab.texts(css("h1")) == ["Wrecked short of Three Poles"]
  expect tab.has_text(css(".remark"), "would have made for Glass Hollow")
}
