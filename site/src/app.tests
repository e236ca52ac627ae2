import test_tabs { css, open_tab }
import ./helpers { set_out }

with test_tabs

test "a crossing begins at Last Grass, and is still there after a reload" {
  tab = set_out(7)
  tab.reload()
  expect tab.texts(css("h1")) == ["Last Grass"]
}

test "nobody sets out on a crossing that doesn't exist" {
  tab = open_tab("/")
  expect not tab.is_disabled("Set out")
  tab.type("Crossing no.", each("", "0", "100000", "salt"))
  tab.press("enter")
  expect tab.is_disabled("Set out") and tab.texts(css("h1")) == ["Hearsay Across the Salt"]
}
