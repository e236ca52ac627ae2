// What Ilse says when a leg could be the end of the crossing.
import test_tabs { css }
import ./helpers { set_out, stores, travel }

with test_tabs

test "Ilse doesn't pick crust that would wreck the wagon for the sake of a sweet well" {
  tab = set_out(number: 107)
  travel(tab, ["Tin Chapel"])
  tab.click("Ask about the well at Three Poles")
  expect stores(tab)[1..] == ["3 of 5", "2 of 4"]
  expect tab.is_visible("Review the crust toward Three Poles: soft 3–1")
  expect tab.texts(css(".advised h3")) == ["Glass Hollow"]
}
