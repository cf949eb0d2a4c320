import test_tabs { css }
import ../page_helpers/readings { rows }
import ../page_helpers/steps { enter }
import ../page_helpers/visits { open_first_visit }

with test_tabs

test "a search finds a dish by its other name or by an ingredient" {
  tab = open_first_visit()
  tab.click("Dishes")
  enter(tab, "Search dishes", "たまご")
  expect rows(tab, columns: 7)
    == ["Tamagoyaki たまごやき | Side | 1 portion | 9 min | Same morning | Unsuitable | Eggs"]
  enter(tab, "Search dishes", "Mayonnaise")
  expect tab.texts(css("tbody .dish")) == ["Potato salad"]
  enter(tab, "Search dishes", "zzz")
  expect tab.texts(css("tbody .dish")) == []
}
