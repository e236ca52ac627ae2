// These run in Chromium, since they need a real layout.
import test_tabs { css }
import ./helpers { set_out }

with test_tabs

test "“Doubt” doesn't cover “Says who?” on a small phone" {
  tab = set_out()
  tab.resize(320, 640)
  expect not tab.bounding_box("Doubt Caspar").overlaps(tab.bounding_box("Says who, Caspar?"))
}

test "the zoom buttons don't cover the southern harbor's name on a small laptop" {
  tab = set_out()
  tab.resize(1024, 768)
  name = tab.bounding_box(css(".map text", text: "Reedmouth"))
  expect not tab.bounding_boxes(css(".map button")).any(button => button.overlaps(name))
}
