import test_tabs { css }
import ./helpers { marks, set_out, sides, stores, travel, wrecking_route }

with test_tabs

test "the evening opens on an argument that costs nothing" {
  tab = set_out()
  expect tab.is_visible("4 h till midnight") and tab.is_visible("“Is there water at Gull Stones?”")
  expect tab.has_text(css(".first-hint"), "You’ve walked in on an argument.")
  expect tab.texts(css(".who")) == [
    "Mirren, water seller, says sweet",
    "Caspar, midwife, says dry",
    "Farid, salvager, says dry",
    "Quill, tinker, says sweet",
    "Brida, racer, says sweet",
  ]
  expect tab.texts(css(".quote"))[..2]
    == ["“Sweet water, and plenty of it.”", "“You’ll draw nothing there but sand.”"]
  expect tab.texts(css(".count"))
    == ["From 5 voices, Ilse counts 5 witnesses: 3 for sweet, 2 for dry."]
}

test "a first fire at which everyone agrees isn't called an argument" {
  tab = set_out(number: 404)
  expect tab.count(css(".says-good")) == 0 or tab.count(css(".says-bad")) == 0
  expect not tab.has_text(css(".first-hint"), "argument")
}

test "the first hint stays through a trace, and goes with the first question" {
  tab = set_out()
  tab.click("Says who, Brida?")
  expect tab.texts(css(".first-hint"))[0].starts_with("You’ve walked in on an argument.")
  tab.click("Ask about the wind toward Tin Chapel")
  expect tab.count(css(".first-hint")) == 0
}

test "a question costs half an hour once, however often it's pressed" {
  tab = set_out()
  tab.double_click("Ask about the crust toward Widow’s Cairn")
  expect tab.texts(css(".who")) == ["Caspar, midwife, says soft", "Farid, salvager, says soft"]
  expect tab.texts(css(".standing")) == ["sweet 3–2", "soft 2–0"]
  tab.click("Review the well at Gull Stones: sweet 3–2")
  expect tab.count(css(".who")) == 5
  expect tab.is_visible("3 h 30 min till midnight") and tab.count(css(".unburnt")) == 14
}

test "mending eats the evening, and the next camp brings a new one" {
  tab = set_out()
  expect tab.count(css(".hours button")) == 0
  travel(tab, wrecking_route[..2])
  tab.click("Mend a timber, 1 h 30 min")
  expect stores(tab)[2] == "3 of 4" and tab.is_visible("2 h 30 min till midnight")
  tab.click("Ask about the crust toward Pink Pans")
  tab.click("Mend a timber, 1 h 30 min")
  tab.click("Ask about the wind toward Pink Pans")
  expect tab.is_visible("The fire is out") and tab.count(css(".question:disabled")) == 3
  expect tab.count(css(".trace")) > 0 and tab.count(css(".trace:enabled")) == 0

  travel(tab, ["Pink Pans"])
  expect stores(tab)[2] == "4 of 4" and tab.is_visible("4 h till midnight")
}

test "three voices turn out to be one stranger, and Ilse changes her pick" {
  tab = set_out()
  expect tab.texts(css(".advised h3")) == ["Gull Stones"] and not tab.screen().contains("Sefu")
  tab.click("Says who, Mirren?")
  expect tab.texts(css(".standing")) == ["split 2–2"]
  expect tab.texts(css(".answer")) == [
    "“I had it from Quill, who had it from Sefu, who saw it up close, since the storm.”",
    "“I had it from Sefu, who saw it up close, since the storm.”",
  ]

  tab.click("Says who, Brida?")
  expect tab.texts(css(".count"))
    == ["From 5 voices, Ilse counts 3 witnesses: 1 for sweet, 2 for dry."]
  expect tab.attribute(css(".lineage"), "aria-label")
    == "Sefu told Quill, Quill told Mirren, Mirren told Brida"
  expect tab.texts(css(".lineage .absent text")) == ["Sefu"]
  expect tab.texts(css(".findings p")) == [
    "3 voices, one witness.",
    "It began with Sefu the inn tout.",
    "A tout is paid for each wagon that comes for the water.",
  ]
  expect tab.texts(css(".advised h3")) == ["Widow’s Cairn"]
  expect tab.is_visible("3 h 30 min till midnight")
}

test "README.md's first evening plays as shown" {
  tab = set_out()
  expect sides(tab) == ["3 for sweet", "2 for dry"]
  expect tab.texts(css(".advised h3")) == ["Gull Stones"]

  tab.click("Says who, Brida?")
  expect tab.is_visible(
    "“I had it from Mirren, who had it from Quill, who had it from Sefu, who saw it up close, since the storm.”"
  )
  expect tab.texts(css(".findings p"))[..2]
    == ["3 voices, one witness.", "It began with Sefu the inn tout."]
  expect sides(tab) == ["1 for sweet", "2 for dry"]
  expect tab.texts(css(".advised h3")) == ["Widow’s Cairn"]

  tab.click("Sail for Widow’s Cairn")
  expect tab.texts(css("h1")) == ["A fine run to Widow’s Cairn"]
}

test "a trail that stops short is picked up from whoever it stopped at" {
  tab = set_out()
  tab.click("Ask about the wind toward Widow’s Cairn")
  tab.click("Says who, Quill?")
  expect tab.texts(css(".answer")) == ["“I had it from Brida, who didn’t say how they knew.”"]
  expect tab.texts(css(".findings p"))
    == ["2 voices, one witness.", "The trail goes back as far as Brida."]
  tab.click("Says who, Brida?")
  expect tab.texts(css(".caution")) == ["A racer likes to keep a good wind secret."]
}

test "old and distant sightings are flagged, and a close look with nothing to gain isn't" {
  tab = set_out()
  tab.click("Says who, Farid?")
  expect tab.texts(css(".findings p")) == ["It began with Farid the salvager."]
  tab.click("Ask about the crust toward Widow’s Cairn")
  tab.click("Says who, Farid?")
  expect tab.texts(css(".caution")) == ["The storm may have changed it."]
  tab.click("Ask about the crust toward Gull Stones")
  tab.click("Says who, Brida?")
  expect tab.texts(css(".caution")) == ["At that distance, it could be a mirage."]
}

test "doubt takes a witness out of the count, costs nothing, and can be taken back" {
  tab = set_out()
  tab.click("Doubt Mirren")
  tab.click("Doubt Quill")
  expect tab.texts(css(".count")) == [
    "From 5 voices, Ilse counts 3 witnesses: 1 for sweet, 2 for dry. She leaves out the 2 that you doubt.",
  ]
  expect tab.texts(css(".advised h3")) == ["Widow’s Cairn"]
  tab.click("Doubt Quill")
  expect tab.texts(css(".standing")) == ["split 2–2"] and tab.is_visible("4 h till midnight")
}

test "the picture of the fire shows who answered, and what they said" {
  tab = set_out()
  tab.click("Ask about the crust toward Gull Stones")
  expect tab.texts(css(".night text"))
    == ["Mirren", "Caspar", "Farid", "soft", "Quill", "firm", "Brida", "firm"]
}

test "Ilse's map follows her count, and is corrected by what the crew sees" {
  tab = set_out()
  expect marks(tab, ".map") == [0, 0, 0, 0, 1, 0]
  tab.click("Ask about the crust toward Widow’s Cairn")
  expect marks(tab, ".map") == [0, 1, 0, 0, 1, 0]
  expect tab.attribute(css(".map .crust.bad"), "d") == "M44 138L148 158"
  expect tab.texts(css(".map .well.good + text")) == ["Gull Stones"]

  travel(tab, ["Gull Stones"])
  expect tab.texts(css(".map .well.bad + text")) == ["Gull Stones"]
  expect tab.attribute(css(".map .track"), "d") == "M44 138L152 41"
}

test "Ilse says what she knows, what she doesn't, and what worries her" {
  tab = set_out()
  expect tab.texts(css(".counsel i")) == [
    "“I’d make for Gull Stones. By my count the well is sweet. I can only guess at the crust and wind.”",
  ]
  tab.click("Says who, Brida?")
  expect tab.texts(css(".counsel i")) == [
    "“I’d make for Widow’s Cairn, but it’s a toss-up. I can only guess at the crust, wind and well.”",
  ]
  travel(tab, ["Gull Stones", "Old Anchor"])
  expect tab.has_text(css(".counsel"), "Soft crust would wreck us now. We’re down to 2 casks.")
}

test "the guide can be read in the middle of an evening" {
  tab = set_out()
  tab.click("Ask about the wind toward Tin Chapel")
  tab.click("How to play")
  expect tab.has_text(css("dialog"), "A question takes 30 min")
  expect tab.has_text(css("dialog"), "I’ll warn you when, by my count, even my pick")
  expect tab.has_text(css("dialog"), "I’ll also warn you when my pick would make us late.")
  for words in ["Press “Believe”", "“Travelers” opens", "be wary of anyone with a motive"] {
    expect tab.has_text(css("dialog"), words)
  }

  tab.click("Understood")
  expect tab.count(css("dialog")) == 0 and tab.is_visible("“Is there wind toward Tin Chapel?”")
}

test "a double click spends time once" {
  tab = set_out()
  tab.double_click("Says who, Quill?")
  expect tab.is_visible("3 h 45 min till midnight")
  travel(tab, wrecking_route[..2])
  tab.double_click("Mend a timber, 1 h 30 min")
  expect stores(tab)[2] == "3 of 4"
}
