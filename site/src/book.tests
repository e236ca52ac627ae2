// Who is in the book of travelers, and what it says of them.
import test_tabs { BrowserTab, css, open_tab }
import ./helpers { catch_caspar, read_book, set_out, trace_voices, travel, wrecking_route }

with test_tabs

fn blank(names: [Text]) -> List<Text> { names.map(name => "{name} 0 0 0") }

test "the book is free, and has everyone at the fire, even one who hasn't spoken" {
  tab = set_out(number: 93)
  expect read_book(tab).records == blank(["Emeka", "Kesi", "Lazlo", "Quill", "Wren"])
  expect tab.is_visible("4 h till midnight")
  tab.click("Travelers")
  expect tab.texts(css(".profile p"))[2..5]
    == ["Lazlo the beekeeper", "Quill the plank seller", "Talk of soft crust sells planks."]
}

test "someone who has only been named is in the book, and no story counts till its place is seen" {
  tab = set_out(number: 14)
  expect not read_book(tab).records.has("Caspar 0 0 0")
  trace_voices(tab, ["Zeno", "Emeka", "Rosalba"])
  expect read_book(tab).records == blank(["Caspar", "Dunya", "Emeka", "Rosalba", "Yusra", "Zeno"])
}

test "a story counts for whoever began it, and the next fire's company waits till camp is made" {
  tab = catch_caspar()
  var records: List<Text> = [
    "Caspar 0 0 1", "Dunya 0 0 0", "Emeka 0 0 0", "Rosalba 0 1 0", "Yusra 0 0 0", "Zeno 1 0 0",
  ]
  expect read_book(tab).records == records
  tab.click("Make camp")
  records.insert(3, "Quill 0 0 0")
  expect read_book(tab).records == records
}

test "a story counts once, however many repeat it" {
  tab = set_out()
  tab.click("Says who, Brida?")
  tab.click("Sail for Gull Stones")
  expect read_book(tab).records.filter(line => not line.ends_with("0 0 0")) == ["Sefu 0 0 1"]
}

test "with no tracing, every record is empty and nobody is marked" {
  tab = set_out(number: 14)
  travel(tab, ["Tin Chapel"])
  expect read_book(tab).records
    == blank(["Caspar", "Dunya", "Emeka", "Quill", "Rosalba", "Yusra", "Zeno"])
  expect tab.count(css(".liar-mark, .liar-seal")) == 0
  tab.click("Travelers")
  expect tab.count(css(".liar-mark")) == 0
}

test "a caught liar is marked in the book and beside an untraced answer, which still counts" {
  tab = catch_caspar()
  expect tab.texts(css(".finding li", showing: "known liar"))
    == ["Wrong: Caspar known liar, repeated by Emeka. That was a lie."]
  tab.click("Travelers")
  expect tab.texts(css(".profile p", showing: "known liar"))
    == ["Caspar the plank seller known liar"]

  tab.click("Close")
  tab.click("Make camp")
  expect tab.texts(css(".who", showing: "known liar"))
    == ["Caspar, plank seller, says soft known liar"]
  expect tab.count(css(".bubble .liar-seal")) == 1 and tab.is_visible("Says who, Caspar?")
  expect tab.is_visible("Review the crust toward Glass Hollow: firm 3–2")

  // He only repeated this story, and is marked all the same.
  tab.click("Says who, Caspar?")
  expect tab.count(css(".who .liar-mark")) == 1 and tab.count(css(".lineage .liar-seal")) == 1
}

// In no. 58, this goes on from the first camp to another story of Sefu's.
fn trace_sefus_next_story(tab: BrowserTab) {
  travel(tab, ["Gull Stones"])
  tab.click("Ask about the well at Three Poles")
  tab.click("Says who, Yusra?")
}

test "a liar's mask and the caution beside it come together, and only once the lie was traced" {
  motive = "A tout is paid for each wagon that comes for the water."
  tab = set_out()
  tab.click("Says who, Brida?")
  trace_sefus_next_story(tab)
  expect tab.count(css(".lineage .liar-seal")) == 1
  expect tab.texts(css(".caution")) == [motive, "You’ve caught Sefu lying before."]

  tab.click("Give up")
  tab.click("Turn back")
  tab.type("Crossing no.", "58")
  tab.click("Set out")
  trace_sefus_next_story(tab)
  expect tab.count(css(".lineage")) == 1 and tab.count(css(".liar-seal")) == 0
  expect tab.texts(css(".caution")) == [motive]
}

test "the book closes when another tab reaches the journal" {
  first = set_out()
  second = open_tab("/")
  first.click("Travelers")
  expect first.count(css(".book")) == 1
  travel(second, wrecking_route)
  expect first.count(css(".book")) == 0
  second.click("Cross this salt again")
  expect first.count(css(".book")) == 0
}
