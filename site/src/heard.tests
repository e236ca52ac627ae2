// How much of the talk the book says leads back to each traveler.
import test_tabs { BrowserTab, css }
import ./helpers { line_naming, read_book, set_out, trace_voices, travel }

with test_tabs

fn trace_to_quill() -> BrowserTab {
  tab = set_out(number: 93)
  trace_voices(tab, ["Lazlo", "Emeka"])
  tab
}

test "each voice counts for whoever began its story, and not for those who repeated it" {
  tab = trace_to_quill()
  expect read_book(tab).heard == ["Emeka 1", "Quill 3", line_naming("Quill")]
  expect read_book(tab).records
    == ["Emeka 0 0 0", "Kesi 0 0 0", "Lazlo 0 0 0", "Quill 0 0 0", "Wren 0 0 0"]
  expect tab.is_visible("Review the crust toward Tin Chapel: split 1–1")
  expect tab.is_visible("3 h 30 min till midnight")

  tab.click("Travelers")
  expect tab.texts(css(".book thead th"))
    == ["Traveler", "Right", "Honestly wrong", "Lies", "Heard"]
  expect tab.has_text(css(".book"), "“Heard” counts every voice that you’ve traced")
}

test "the talk can lead back to someone who isn't at the fire" {
  tab = trace_to_quill()
  tab.click("Ask about the wind toward Gull Stones")
  trace_voices(tab, ["Wren", "Kesi", "Quill"])
  expect read_book(tab).heard == ["Emeka 1", "Quill 3", "Ulla 5", line_naming("Ulla")]
}

test "doubt, belief, wariness and a reload make no difference to what was heard" {
  tab = trace_to_quill()
  tab.click("Doubt Quill")
  tab.click("Believe Emeka")
  tab.click("Travelers")
  tab.click("Be wary of Quill")
  tab.click("Close")
  expect read_book(tab).heard == ["Emeka 1", "Quill 3", line_naming("Quill")]
  tab.reload()
  expect read_book(tab).heard == ["Emeka 1", "Quill 3", line_naming("Quill")]
}

test "the figures are there after a leg, and take in every evening" {
  tab = set_out(number: 4)
  trace_voices(tab, ["Wren", "Hanno", "Yusra", "Caspar"])
  expect read_book(tab).heard == ["Anselm 1", "Caspar 1", "Jorun 3", line_naming("Jorun")]
  tab.click("Sail for Widow’s Cairn")
  expect read_book(tab).heard == ["Anselm 1", "Caspar 1", "Jorun 3", line_naming("Jorun")]
  expect read_book(tab).records.has("Anselm 0 0 1")
  tab.click("Make camp")
  trace_voices(tab, ["Dunya", "Lazlo", "Anselm"])
  expect read_book(tab).heard
    == ["Anselm 1", "Caspar 1", "Hanno 2", "Jorun 6", line_naming("Jorun")]
}

test "the line speaks only of the talk that has been traced" {
  tab = set_out(number: 4)
  trace_voices(tab, ["Wren", "Hanno", "Yusra", "Caspar"])
  tab.click("Ask about the wind toward Gull Stones")

  // Four of the new answers began with Wren, which the crew doesn't know yet.
  expect read_book(tab).heard == [
    "Anselm 1",
    "Caspar 1",
    "Jorun 3",
    "Of the talk you’ve traced, more leads back to Jorun than to anyone else.",
  ]

  // One answer can trace another speaker's too.
  for name in tab.texts(css(".who b:first-child")) {
    if tab.is_visible("Says who, {name}?") { trace_voices(tab, [name]) }
  }

  expect tab.count(css(".answer")) == 5
  after = read_book(tab).heard
  expect after.has("Wren 4") and after.last() == line_naming("Wren")
}

test "the line goes when two travelers are level" {
  tab = set_out(number: 2)
  trace_voices(tab, ["Odo", "Hanno"])
  expect read_book(tab).heard == ["Mirren 3", "Nuala 2", line_naming("Mirren")]
  tab.click("Ask about the well at Tin Chapel")
  trace_voices(tab, ["Mirren", "Hanno", "Wren"])
  expect read_book(tab).heard == ["Mirren 3", "Nuala 3", "Sefu 1", "Zeno 2"]
}

test "there's no line while nobody has 3" {
  tab = set_out(number: 21)
  trace_voices(tab, ["Caspar", "Ulla", "Hanno"])
  expect read_book(tab).heard == ["Hanno 1", "Jorun 2", "Quill 1"]
}

test "the book doesn't give away where an untraced report began, even once the place is seen" {
  // Three of these four voices began with Quill.
  tab = set_out(number: 93)
  expect read_book(tab).heard == []
  trace_voices(tab, ["Quill"])
  expect read_book(tab).heard == ["Quill 1"]
  travel(tab, ["Tin Chapel"])
  expect read_book(tab).heard == ["Quill 1"]
}

test "a trail that stops short counts for nobody, until another answer finishes it" {
  tab = trace_to_quill()
  tab.click("Ask about the wind toward Gull Stones")
  trace_voices(tab, ["Wren"])
  expect tab.is_visible("The trail goes back as far as Lazlo.")
  expect read_book(tab).heard == ["Emeka 1", "Quill 3", line_naming("Quill")]

  // Only Quill's voice is still untraced after this.
  trace_voices(tab, ["Kesi"])
  expect read_book(tab).heard == ["Emeka 1", "Quill 3", "Ulla 4", line_naming("Ulla")]
}
