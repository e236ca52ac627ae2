// Tabs share one save, and a tab that was frozen doesn't hear of the others' changes to it.
import test_tabs { css, open_tab }
import ./helpers { clear_route, set_out, travel }

with test_tabs

test "a question about giving up that was left open doesn't erase another tab's journal" {
  first = set_out()
  second = open_tab("/")
  first.click("Give up")
  travel(second, clear_route)
  first.click("Turn back")
  expect second.texts(css("h1")) == ["Port Amity, in 6 days"]
}

test "a tab that missed the start of a crossing doesn't set out over it" {
  tab = open_tab("/")
  newer = `{"seed":7,"has_begun":true,"moves":[{"sail":"tin_chapel"},"go_on"]}`
  tab.store(:local, "hearsay-crossing", newer, is_heard: false)
  tab.click("Set out")
  expect tab.texts(css("h1")) == ["Tin Chapel"]
}

test "a tab that missed a second try at the same salt doesn't sail from a camp it isn't showing" {
  tab = set_out()
  travel(tab, ["Widow’s Cairn"])
  newer = `{"seed":58,"has_begun":true,"moves":[{"sail":"gull_stones"},"go_on"]}`
  tab.store(:local, "hearsay-crossing", newer, is_heard: false)
  tab.click("Sail for Old Anchor")
  expect tab.texts(css("h1")) == ["Gull Stones"]
}
