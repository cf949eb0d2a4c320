import test_tabs { BrowserTab, css, open_tab, role }
import ../page_helpers/readings { jobs_in, rows }
import ../page_helpers/visits { open_on_sunday }
import ../rules/kitchen { family, monday, recipe, serve, thursday }

with test_tabs

fn open_dishes() -> BrowserTab {
  var home = family()
  serve(edit home, recipe("Hamburg", freezer: 14, from: "Mince"), [monday, thursday])
  tab = open_on_sunday(home)
  tab.click("Dishes")
  tab
}

test "a new dish is listed with all that was entered" {
  tab = open_dishes()
  tab.click("Add a dish")
  tab.type("Name", " Soboro ")
  tab.type("Portions in a batch", "5")
  tab.type("Minutes to prepare", "12")
  tab.type("Days in the fridge", "3")
  tab.click("Suitable for freezing")
  tab.type("Days in the freezer", "21")
  tab.click("Add an ingredient")
  tab.type("Ingredient 1", "min")
  tab.click(role(:option, "Mince"))
  tab.click("Add an ingredient")
  tab.click("Save")
  expect rows(tab, columns: 7) == [
    "Hamburg | Main | 4 portions | 10 min | 2 days | 14 days | Mince",
    "Soboro | Side | 5 portions | 12 min | 3 days | 21 days | Mince",
  ]
}

test "marking a dish unsuitable for freezing plans a second batch in place of the frozen one" {
  tab = open_dishes()
  tab.click("Edit Hamburg")
  tab.click("Suitable for freezing")
  tab.click("Save")
  tab.click("Week")
  expect jobs_in(tab, "Sunday prep") == ["Hamburg / Make 4: chill 4 / 10 min"]
  expect jobs_in(tab, "Wednesday evening") == ["Hamburg / Make 4: chill 4 / 10 min"]
}

test "a mistake in the form is explained, and nothing is saved" {
  tab = open_dishes()
  tab.click("Add a dish")
  tab.click("Save")
  expect tab.is_visible("Give the dish a name.")
  tab.type(css("#dish-name"), "HAMBURG")
  tab.click("Save")
  expect tab.is_visible("You already have a dish called “HAMBURG”.")
  tab.type(css("#dish-name"), "Stew")
  tab.type("Portions in a batch", "0")
  tab.click("Save")
  expect tab.is_visible("Enter a whole number of portions, from 1 to 99.")
  tab.click("Cancel")
  expect rows(tab).size == 1
}

test "a dish that freezes needs its days in the freezer, which can be retyped" {
  tab = open_dishes()
  tab.click("Edit Hamburg")
  tab.type("Days in the freezer", "")
  tab.click("Save")
  expect tab.count(css("dialog")) == 1
  tab.type("Days in the freezer", "30")
  tab.click("Save")
  expect rows(tab, columns: 7)
    == ["Hamburg | Main | 4 portions | 10 min | 2 days | 30 days | Mince"]
}

test "changing the ingredients changes the shopping list" {
  tab = open_dishes()
  tab.click("Edit Hamburg")
  expect tab.value("Amount 1") == "1"
  tab.click("Add an ingredient")
  tab.type("Ingredient 2", "Panko")
  tab.type("Amount 2", "2.5")
  tab.type("Unit 2", "tbsp")
  tab.click("Remove ingredient 1")
  tab.click("Save")
  tab.click("Shopping")
  expect tab.texts(css(".line :is(.name, b)")) == ["Panko", "2.5 tbsp"]
}

test "deleting a dish asks first, empties its cells, and can be undone" {
  tab = open_dishes()
  tab.click("Edit Hamburg")
  tab.click("Delete")
  tab.click("Delete dish")
  tab.click("Week")
  expect tab.value("Ren, Monday, Main") == ""
  tab.click("Undo")
  expect tab.value("Ren, Monday, Main") == "Hamburg"
}

test "a form that was left open doesn't overwrite another tab's change" {
  first = open_dishes()
  first.click("Edit Hamburg")
  second = open_tab("/")
  second.click("Dishes")
  second.click("Edit Hamburg")
  second.type("Days in the fridge", "1")
  second.click("Save")

  first.click("Save")
  expect first.is_visible("This dish has been changed in another tab. Cancel, and open it again.")
  expect rows(second, columns: 7)
    == ["Hamburg | Main | 4 portions | 10 min | 1 day | 14 days | Mince"]
}

test "picking a known ingredient brings its unit and its aisle" {
  tab = open_tab("/")
  tab.click("Dishes")
  tab.click("Add a dish")
  tab.click("Add an ingredient")
  tab.type("Ingredient 1", "chick")
  tab.click(role(:option, "Chicken thigh"))
  expect tab.value("Unit 1") == "gram" and tab.value("Aisle 1") == "meat"
}

test "Escape asks before it throws away what was typed" {
  tab = open_dishes()
  tab.click("Add a dish")
  tab.type("Name", "Soboro")
  tab.press("escape")
  tab.click("Keep editing")
  expect tab.value("Name") == "Soboro"
  tab.press("escape")
  tab.click("Discard")
  expect tab.count(css("dialog")) == 0 and rows(tab).size == 1
}

test "Escape closes a form at once only if nothing in it has been changed" {
  tab = open_dishes()
  tab.click("Edit Hamburg")
  tab.press("escape")
  expect tab.count(css("dialog")) == 0

  tab.click("Edit Hamburg")
  match each("text", "mistake", "switch", "row") {
    "text" => tab.type("Ingredient 1", "Quail")
    "mistake" => tab.type("Days in the fridge", "")
    "switch" => tab.click("Suitable for freezing")
    else => tab.click("Remove ingredient 1")
  }

  for _ in 0..3 { tab.press("escape") }
  tab.click("Keep editing")
  expect tab.is_visible("Edit Hamburg") and tab.count(css("dialog")) == 1
}
