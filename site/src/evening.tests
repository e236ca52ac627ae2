import test_tabs { css }
import ./app
import ./helpers { set_out, stores, travel }

with test_tabs

test "the evening opens on an argument that costs nothing" {
  tab = set_out()
  expect tab.is_visible("4 h till midnight") and tab.is_visible("“Is there water at Gull Stones?”")
  expect tab.texts(css(".who")) == [
    "Mirren, water seller, says sweet",
    "Caspar, midwife, says dry",
    "Farid, salvager, says dry",
    "Quill, tinker, says sweet",
    "Brida, racer, says sweet",
  ]
  expect tab.texts(css(".quote"))[..2]
    == ["“Sweet water, and plenty of it.”", "“You’ll draw nothing there but sand.”"]
  expect tab.texts(css(".count"))
    == ["From 5 voices, Ilse counts 5 witnesses: 3 for sweet, 2 for dry."]
}

test "a question costs half an hour once, however often it's pressed" {
  tab = set_out()
  tab.double_click("Ask about the crust toward Widow’s Cairn")
  expect tab.texts(css(".who")) == ["Caspar, midwife, says soft", "Farid, salvager, says soft"]
  expect tab.texts(css(".standing")) == ["sweet 3–2", "soft 2–0"]
  tab.click("Review the well at Gull Stones: sweet 3–2")
  expect tab.count(css(".who")) == 5
  expect tab.is_visible("3 h 30 min till midnight") and tab.count(css(".unburnt")) == 14
}

test "mending eats the evening, and the next camp brings a new one" {
  tab = set_out()
  expect tab.count(css(".hours button")) == 0
  travel(tab, ["Widow’s Cairn", "Glass Hollow"])
  tab.click("Mend a timber, 1 h 30 min")
  expect stores(tab)[2] == "3 of 4" and tab.is_visible("2 h 30 min till midnight")
  tab.click("Ask about the crust toward Pink Pans")
  tab.click("Mend a timber, 1 h 30 min")
  tab.click("Ask about the wind toward Pink Pans")
  expect tab.is_visible("The fire is out") and tab.count(css(".question:disabled")) == 3

  travel(tab, ["Pink Pans"])
  expect stores(tab)[2] == "4 of 4" and tab.is_visible("4 h till midnight")
}
