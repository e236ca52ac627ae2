// Taking a topic on one witness's word.
import test_tabs { css, open_tab }
import ./helpers { marks, plans, set_out, sides, travel, wrecking_route }

with test_tabs

test "belief is free, outweighs the count, and can be moved or taken back" {
  tab = set_out(number: 93)
  expect plans(tab) == ["soft 3–1", "Gull Stones"]
  tab.click("Believe Emeka")
  expect plans(tab) == ["firm, on trust", "Tin Chapel"] and tab.is_visible("4 h till midnight")
  expect sides(tab) == ["1 for firm", "3 for soft"]
  expect tab.texts(css(".believe")) == ["Believe", "Believe", "Believe", "Believed"]

  tab.click("Believe Quill")
  expect tab.texts(css(".believe")) == ["Believe", "Believe", "Believed", "Believe"]
  expect plans(tab) == ["soft, on trust", "Gull Stones"]
  tab.click("Believe Quill")
  expect plans(tab) == ["soft 3–1", "Gull Stones"] and tab.count(css(".believed")) == 0
}

test "a trace that joins a believed witness to a doubted one ends the belief" {
  tab = set_out(number: 93)
  (doubted, believed) = each(("Quill", "Lazlo"), ("Lazlo", "Quill"), ("Quill", "Kesi"))
  tab.click("Doubt {doubted}")
  tab.click("Believe {believed}")
  expect plans(tab) == ["soft, on trust", "Gull Stones"]
  tab.click("Says who, Lazlo?")
  expect plans(tab) == ["firm 1–0", "Tin Chapel"]

  // It has ended, so it doesn't come back when the doubt goes.
  tab.click("Doubt Quill")
  expect plans(tab) == ["split 1–1", "Gull Stones"]
  tab.click("Doubt Quill")

  tab.click("Believe Quill")
  expect tab.count(css(".doubted")) == 0 and sides(tab) == ["1 for firm", "1 for soft"]
}

test "belief follows a story as it's traced, and only a doubt of that story ends it" {
  tab = set_out(number: 93)
  tab.click("Believe Lazlo")
  tab.click("Doubt Emeka")
  tab.click("Says who, Lazlo?")
  expect tab.attribute("Believe Quill", "aria-pressed") == "true"
  expect plans(tab) == ["soft, on trust", "Gull Stones"]
  (press, standing) = each(("Doubt Quill", "no witness"), ("Believe Quill", "soft 1–0"))
  tab.click(press)
  expect plans(tab) == [standing, "Gull Stones"]
}

test "Ilse tells your word from her count, and her map follows it until the crew sees better" {
  tab = set_out()
  tab.click("Ask about the crust toward Gull Stones")
  tab.click("Believe Farid")
  expect marks(tab, ".map") == [0, 1, 0, 0, 1, 0]
  tab.click("Believe Quill")
  expect tab.texts(css(".counsel i")) == [
    "“I’d make for Gull Stones. On your word the crust is firm. By my count the well is sweet. I can only guess at the wind.”",
  ]

  tab.click("Believe Farid")
  travel(tab, ["Gull Stones"])
  expect tab.count(css(`.map .crust.good[d="M44 138L152 41"]`)) == 1
}

test "her warning shares the blame just when something about her pick is on trust" {
  tab = set_out(number: 4)
  travel(tab, ["Tin Chapel"])
  tab.click("Ask about the crust toward Glass Hollow")
  tab.click("Believe Anselm")
  expect plans(tab) == ["soft 3–2", "firm, on trust", "Glass Hollow"]
  expect tab.count(css(".counsel strong")) == 0

  tab.click("Believe Vikram")
  expect plans(tab) == ["soft 3–2", "soft, on trust", "Three Poles"]
  expect tab.has_text(css(".counsel strong"), "If my count is right, that leg")

  tab.click("Review the crust toward Three Poles: soft 3–2")
  tab.click("Believe Dunya")
  expect tab.has_text(css(".counsel"), "I’d make for Three Poles, but it’s a toss-up.")
  expect tab.has_text(css(".counsel strong"), "If you and I are right, that leg")
}

test "a belief is saved and shared between tabs" {
  first = set_out(number: 93)
  second = open_tab("/")
  first.click("Believe Quill")
  second.click("Believe Emeka")
  second.reload()
  expect plans(first) == ["firm, on trust", "Tin Chapel"] and plans(second) == plans(first)
}

test "the journal keeps her count, and marks and scores what was believed when the wagon sailed" {
  tab = set_out(number: 4)
  for _ in 0..2 { tab.click(css(".witness:first-child .believe")) }
  travel(tab, ["Tin Chapel"])
  tab.click("Ask about the crust toward Glass Hollow")
  tab.click("Believe Anselm")
  tab.click("Believe Vikram")
  tab.click("Review the crust toward Three Poles: soft 3–2")
  tab.click("Believe Dunya")
  travel(tab, ["Three Poles"])
  expect tab.texts(css("h1")) == ["The salt kept the wagon"]
  expect tab.texts(css(".rumored figcaption")) == [
    "You heard talk of 3 things. Ilse’s count had 2 right, 1 wrong and 0 undecided. You took 2 things on trust, and were right about 1.",
  ]

  // These are two thirds of the way from Tin Chapel to Three Poles, and to Glass Hollow.
  expect tab.count(css(".map .trust")) == 2 and tab.is_visible("taken on trust")
  for place in ["216 187", "221 261"] {
    expect tab.count(css(".rumored [transform=\"translate({place})\"] > .trust")) == 1
  }

  expect tab.count(css(".on-trust")) == 0
  tab.click("Tin Chapel")
  expect tab.texts(css(".on-trust")) == List.filled(2, "You took it on trust that it was soft.")

  tab.click("Cross this salt again")
  travel(tab, ["Tin Chapel", "Three Poles"])
  expect not tab.screen().contains("trust")
}

test "a belief that was right doesn't mend the rumored map" {
  tab = set_out()
  (name, right) = each(("Caspar", 1), ("Mirren", 0))
  tab.click("Believe {name}")
  travel(tab, wrecking_route)
  expect tab.texts(css(".rumored .well.good + text")) == ["Gull Stones"]
  expect tab.has_text(css(".rumored"), "You took 1 thing on trust, and were right about {right}.")
}
