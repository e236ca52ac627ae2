// Leaving out what profits a traveler.
import test_tabs { BrowserTab, css, open_tab }
import ./helpers {
  catch_caspar, plans, read_book, save, set_out, sides, store_save, stored_save, travel,
}

with test_tabs

fn switch_wariness(tab: BrowserTab, name: Str, to: Bool = true) {
  tab.click("Travelers")
  tab.click("Be wary of {name}")
  expect tab.is_checked("Be wary of {name}") == to
  tab.click("Close")
}

test "only a traveler with a motive has a switch, and only in camp" {
  tab = set_out(number: 93)
  tab.click("Travelers")
  expect tab.count(css(".wary")) == tab.count(css(".motive"))
  expect tab.is_visible("Be wary of Quill") and not tab.is_visible("Be wary of Emeka")
  tab.click("Close")
  tab.click("Sail for Tin Chapel")
  tab.click("Travelers")
  expect tab.count(css(".wary")) == 0
}

test "wariness takes out a story that's traced to the traveler, unless it's believed" {
  tab = set_out(number: 93)
  switch_wariness(tab, "Quill")
  expect plans(tab) == ["soft 2–1", "Gull Stones"] and tab.is_visible("4 h till midnight")
  tab.click("Says who, Lazlo?")
  expect plans(tab) == ["firm 1–0", "Tin Chapel"]
  expect tab.texts(css(".left-out"))
    == ["Left out: you’re wary of Quill the plank seller, who profits by this story."]

  tab.click("Believe Quill")
  if each(false, true) { tab.reload() }
  expect plans(tab) == ["soft, on trust", "Gull Stones"] and tab.count(css(".left-out")) == 0
  expect sides(tab) == ["1 for firm", "1 for soft"]
  tab.click("Believe Quill")
  expect plans(tab) == ["firm 1–0", "Tin Chapel"]
}

test "a trace brings back a story that the traveler only repeated" {
  tab = catch_caspar()
  tab.click("Make camp")
  switch_wariness(tab, "Caspar")
  expect tab.texts(css(".standing")) == ["firm 3–1"]
  before = read_book(tab).records
  tab.click("Says who, Caspar?")
  expect tab.has_text(css(".answer"), "I had it from Vikram, who had it from Sefu")
  expect tab.texts(css(".standing")) == ["firm 3–2"]
  expect read_book(tab).records.filter(line => not before.has(line))
    == ["Sefu 0 0 0", "Vikram 0 0 0"]
}

test "what doesn't profit the traveler still counts" {
  // The water seller calls the well sweet, and the salvager gains nothing by wells.
  tab = set_out()
  switch_wariness(tab, each("Mirren", "Farid"))
  expect tab.texts(css(".standing")) == ["sweet 3–2"]
}

test "wariness never sets or clears a doubt" {
  tab = set_out(number: 93)
  tab.click("Doubt Kesi")
  switch_wariness(tab, "Quill")
  expect tab.texts(css(".doubt")) == ["Doubted", "Doubt", "Doubt", "Doubt"]
  expect tab.has_text(css(".count"), "out the 1 that you doubt and the 1 that you’re wary of.")
  tab.click("Doubt Quill")
  expect tab.has_text(css(".count"), "She leaves out the 2 that you doubt.")
  switch_wariness(tab, "Quill", to: false)
  expect tab.texts(css(".doubt")) == ["Doubted", "Doubt", "Doubted", "Doubt"]
}

test "wariness doesn't reach back to an earlier evening, and nor does its end" {
  tab = set_out(number: 2)
  travel(tab, ["Tin Chapel"])
  switch_wariness(tab, "Mirren")
  travel(tab, ["Three Poles"])
  expect tab.texts(css("h1")) == ["The casks ran dry"] and not tab.screen().contains("trust")
  expect tab.has_text(css(".rumored"), "count had 1 right, 1 wrong and 0 undecided.")

  // The switch is off in a new crossing, and then stays on overnight.
  tab.click("Cross this salt again")
  switch_wariness(tab, "Mirren")
  travel(tab, ["Tin Chapel"])
  switch_wariness(tab, "Mirren", to: false)
  travel(tab, ["Three Poles"])
  expect tab.has_text(css(".rumored"), "count had 1 right, 0 wrong and 1 undecided.")
}

test "an open book follows another tab's switch" {
  first = set_out(number: 93)
  first.click("Travelers")
  switch_wariness(open_tab("/"), "Quill")
  expect first.is_checked("Be wary of Quill")
}

test "a switch in a tab that missed a move springs back, and the tab catches up" {
  tab = set_out(number: 93)
  tab.click("Travelers")
  newer = save([:ask(:well(:tin_chapel))], number: 93)
  store_save(tab, newer, is_heard: false)
  tab.click("Be wary of Quill")
  expect not tab.is_checked("Be wary of Quill") and stored_save(tab) == newer
  tab.click("Close")
  expect tab.is_visible("3 h 30 min till midnight")
}
