// These run in Chromium, since they need a real layout.
import test_tabs { BrowserTab, css, wait }
import ./helpers { catch_caspar, clear_route, set_out, trace_voices, travel, wrecking_route }

with test_tabs

test "every screen fits a phone" {
  set_time_limit(120s)
  tab = set_out()
  tab.resize(360, 740)
  for place in clear_route {
    tab.click(css(".route:last-child .question:first-child"))
    tab.click(css(".witness:first-child .trace"))
    expect not tab.overflows_horizontally(css("html"))
    tab.click("Sail for {place}")
    expect not tab.overflows_horizontally(css("html"))
    tab.click(css(".passage button.primary"))
  }

  expect not tab.overflows_horizontally(css("html"))
  tab.click("A new crossing")
  expect not tab.overflows_horizontally(css("html"))
}

test "“Doubt” doesn't cover “Says who?” on a small phone" {
  tab = set_out()
  tab.resize(320, 640)
  expect not tab.bounding_box("Doubt Caspar").overlaps(tab.bounding_box("Says who, Caspar?"))
}

test "the zoom buttons don't cover the southern harbor's name on a small laptop" {
  tab = set_out()
  tab.resize(1024, 768)
  name = tab.bounding_box(css(".map text", text: "Reedmouth"))
  expect not tab.bounding_boxes(css(".map button")).any(button => button.overlaps(name))
}

// These include the narrowest width of each layout.
const widths = [320, 340, 360, 480, 641, 768, 769, 961, 1024, 1280, 1920]

fn expect_nothing_covered(tab: BrowserTab) {
  for width in widths {
    tab.resize(width, 800)
    buttons = tab.bounding_boxes(css("button"))
    words = tab.bounding_boxes(css(".map text, .said p, .findings p, h1, h2, h3"))
    for at, button in buttons {
      expect (width, (buttons[..at] + words).filter(other => other.overlaps(button))) == (width, [])
    }
  }
}

test "at any width, no button covers another, a heading, an answer or a name on a map" {
  set_time_limit(120s)
  tab = set_out()
  tab.click("Says who, Mirren?")
  expect_nothing_covered(tab)
  travel(tab, wrecking_route[..2])
  expect_nothing_covered(tab)
  tab.click("Sail for Halfway Bell")
  expect_nothing_covered(tab)
  tab.click("Open the journal")
  expect_nothing_covered(tab)
}

test "a leg that's all on trust keeps its buttons inside its card" {
  set_time_limit(120s)
  tab = set_out(number: 93)
  tab.click("Believe Emeka")
  for topic in ["wind toward", "well at"] {
    tab.click("Ask about the {topic} Tin Chapel")
    tab.click(css(".witness:first-child .believe"))
  }

  for width in widths {
    tab.resize(width, 800)
    expect not tab.overflows_horizontally(css(".route:last-child .questions"))
    expect not tab.overflows_horizontally(css(".routes"))
  }
}

// The names on the map in this part of the page are 11 px or more, whole, and clear of each other.
fn expect_readable_names(tab: BrowserTab, part: Str) {
  for width in [320, 390, 480, 640, 667, 844] {
    tab.resize(width, 800)
    frame = tab.bounding_box(css("{part} .map"))
    names = tab.bounding_boxes(css("{part} .map text"))
    expect names.size == 21
    for at, name in names {
      // A line of text is about a tenth taller than its font's size.
      expect name.height >= 12.0
      expect frame.x <= name.x and name.x + name.width <= frame.x + frame.width
      expect (width, names[..at].filter(other => other.overlaps(name))) == (width, [])
    }
  }
}

test "on a phone, held either way, a map's names can be read without zooming" {
  set_time_limit(120s)
  tab = set_out()
  expect_readable_names(tab, ".plans")
  travel(tab, wrecking_route)
  expect_readable_names(tab, ".actual")
}

test "a finger can scroll the page from a map that fills a phone's screen" {
  tab = set_out()
  tab.resize(320, 640)
  travel(tab, wrecking_route)
  tab.finger_down(css(".rumored .map"), 150, 340)
  top = tab.bounding_box(css("h1")).y
  tab.finger_move(css(".rumored .map"), 150, 280)
  tab.finger_up()
  expect tab.bounding_box(css("h1")).y < top
}

// Scrolls the page until the map's top is this far down the screen, or as near as it will go.
fn scroll_map_to(tab: BrowserTab, map: Str, y: F64) {
  // A step first brings its target into sight, so the distance is measured after one.
  tab.scroll_by(css("h1"), 0, 0)
  tab.scroll_by(css("h1"), 0, tab.bounding_box(map).y - y)
}

// Zooms the map in this part of the page with a double tap, and expects that a finger can then get
// the whole map back by a button in sight, and scroll on.
fn expect_way_out(tab: BrowserTab, part: Str, screen_height: F64) {
  (map, picture) = (css("{part} .map"), css("{part} .map svg[role=img]"))
  (frame, whole) = (tab.bounding_box(map), tab.bounding_box(picture))

  // The finger is aimed at the page, since aiming it at the map would scroll that into sight.
  page = css("main")
  middle = screen_height / 2.0 - tab.bounding_box(page).y
  for _ in 0..2 {
    tab.finger_down(page, 150, middle)
    tab.finger_up()
  }

  wait(1s)
  expect tab.bounding_box(picture).width > whole.width and tab.bounding_box(map) == frame

  show_all = css("{part} [aria-label='Show all']")
  button = tab.bounding_box(show_all)
  expect 0.0 <= button.y and button.y + button.height <= screen_height
  tab.tap(show_all)
  wait(1s)
  expect tab.bounding_box(picture) == whole

  tab.finger_down(page, 150, middle)
  tab.finger_move(page, 150, middle + 60.0)
  tab.finger_up()
  expect tab.bounding_box(map).y > frame.y
}

test "a zoomed map that fills a phone's screen has a way out" {
  tab = set_out(number: 6)
  tab.resize(375, 667)
  travel(tab, ["Gull Stones", "Old Anchor", "Whalebone", "Idle Mill"])
  scroll_map_to(tab, css(".rumored .map"), 0)
  frame = tab.bounding_box(css(".rumored .map"))
  expect frame.y.abs() < 1.0 and frame.height > 667.0
  expect_way_out(tab, ".rumored", 667)
}

test "on any phone, however far a map is scrolled, zooming has a way out and no name is covered" {
  set_time_limit(120s)
  tab = set_out()
  part = each(".plans", ".rumored", ".actual")
  if part != ".plans" { travel(tab, wrecking_route) }

  // The last two are held sideways, and have the upright map and the wide one.
  map = css("{part} .map")
  for (width, height) in [(320, 568), (375, 667), (640, 300), (844, 300)] {
    tab.resize(width, height)
    overhang = tab.bounding_box(map).height - F64(height)
    for y in [60.0, -overhang / 2.0, -overhang] {
      scroll_map_to(tab, map, y)
      names = tab.bounding_boxes(css("{part} .map text"))
      for button in tab.bounding_boxes(css("{part} .map button")) {
        expect (width, names.filter(name => name.overlaps(button))) == (width, [])
      }

      expect_way_out(tab, part, F64(height))
    }
  }
}

test "at any width, the book fits, and so does a liar's card that's left out" {
  set_time_limit(120s)
  tab = catch_caspar()
  tab.click("Make camp")
  tab.click("Travelers")
  tab.click("Be wary of Caspar")
  for width in widths {
    tab.resize(width, 800)
    book = tab.bounding_box(css(".book"))
    expect 0.0 <= book.x and book.x + book.width <= F64(width)
    for part in tab.bounding_boxes(css(".book :is(p, label, button, .figure, .liar-mark)")) {
      expect book.x <= part.x and part.x + part.width <= book.x + book.width
    }
  }

  tab.click("Close")
  expect_nothing_covered(tab)
}

test "at any width, a traveler's four figures are side by side, and under the other travelers'" {
  set_time_limit(120s)
  tab = catch_caspar()
  tab.click("Travelers")
  for width in widths {
    tab.resize(width, 800)
    figures = tab.bounding_boxes(css(".book .figure"))
    expect figures.size == 24 and not tab.overflows_horizontally(css(".book"))
    for at, figure in figures {
      expect (width, figure.y) == (width, figures[at - at % 4].y)
      expect (figure.x - figures[at % 4].x).abs() < 1.0
    }
  }
}

// The words round the fire are 11 px or more, whole, and clear of each other.
fn expect_readable_fire(tab: BrowserTab) {
  wait(1s)
  for width in [320, 390, 480, 481, 640, 641, 844] {
    tab.resize(width, 800)
    frame = tab.bounding_box(css(".night"))
    words = tab.bounding_boxes(css(".night text"))
    bubbles = tab.bounding_boxes(css(".bubble > path"))
    expect words.size == 10 and bubbles.size == 5
    for at, word in words {
      expect word.height >= 12.0
      expect (width, words[..at].filter(other => other.overlaps(word))) == (width, [])
    }

    for at, bubble in bubbles {
      expect (width, bubbles[..at].filter(other => other.overlaps(bubble))) == (width, [])
    }

    for part in words + tab.bounding_boxes(css(".bubble")) {
      expect frame.x <= part.x and part.x + part.width <= frame.x + frame.width
      expect frame.y <= part.y and part.y + part.height <= frame.y + frame.height
    }
  }
}

test "on a phone, held either way, the names and the bubbles round the fire can be read" {
  set_time_limit(120s)

  // Rosalba has the longest name, and at the next fire Caspar wears the mask in the last seat.
  tab = set_out(number: 14)
  expect_readable_fire(tab)
  trace_voices(tab, ["Zeno", "Emeka", "Rosalba"])
  travel(tab, ["Tin Chapel"])
  expect_readable_fire(tab)

  // The bubbles all but touch, so a mask that stuck out would cover the next one.
  tab.resize(320, 640)
  mask = tab.bounding_box(css(".bubble .liar-seal"))
  bubble = tab.bounding_box(css(".bubble:has(.liar-seal) > path"))
  expect mask.x + mask.width < bubble.x + bubble.width + 1.0
}
