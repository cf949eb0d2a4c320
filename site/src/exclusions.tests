// What an exclusion keeps out of a child's boxes, from Family through to the grid.
import test_tabs { BrowserTab, css }
import ./page_helpers/steps { enter, exclude, is_accepted, open_copy, save_copy }
import ./page_helpers/visits { open_on_sunday }
import ./rules/dish { Dish }
import ./rules/household { Household, Lot }
import ./rules/kitchen {
  cell_on, family, hana, made_of, monday, recipe, ren, serve, sunday, wednesday,
}

with test_tabs

fn hana_alone(excluded: List<Text>) -> Household {
  var home = family()
  home.remove_child(ren)
  home.change_child(hana, child => child.excluded = copy excluded)
  home
}

test "a child who can't have dairy isn't offered a cheese gratin, or given one" {
  (excluded, foods): (Text, List<Str>) =
    each(("dairy", ["Cheese", "Butter", "Potatoes"]), ("乳", ["チーズ"]))
  var home = hana_alone([excluded])
  dish_id = home.add_dish(made_of(recipe("Gratin", fridge: 3, course: :side), foods))
  home.add_lot(Lot { dish_id, cooked_on: sunday, place: :fridge, portions: 2 })
  tab = open_on_sunday(home)
  expect tab.count(css(".use")) == 0 and tab.is_visible("2 wasted")
  expect not is_accepted(tab, "Hana", "Gratin")
  expect tab.is_visible("Gratin has {excluded}, which Hana can't have.")
  tab.click("Family")
  expect tab.texts(css(".ruled-out")) == ["{excluded} rules out Gratin."]
}

test "a child who can't have cheese can have milk" {
  var home = hana_alone(["cheese"])
  home.add_dish(recipe("Pudding", from: "Milk"))
  expect is_accepted(open_on_sunday(home), "Hana", "Pudding")
}

// Ticks or unticks a name under one of Hana's exclusions.
fn toggle_mark(tab: BrowserTab, name: Str, excluded: Str) {
  tab.click("Family")
  tab.click("{name} is fine for Hana, under {excluded}")
}

// Neither child can have egg, and two portions of Nasu miso are spare.
fn open_with_eggplant() -> BrowserTab {
  var home = family()
  home.change_child(ren, child => child.excluded = ["egg"])
  dish_id = home.add_dish(made_of(recipe("Nasu miso"), ["Eggplant", "Miso"]))
  home.add_dish(made_of(recipe("Nasu omelette"), ["Eggplant", "Eggs"]))
  home.add_lot(Lot { dish_id, cooked_on: sunday, place: :fridge, portions: 2 })
  open_on_sunday(home)
}

// What Hana can be given of Nasu miso and Nasu omelette, and then what Ren can.
fn nasu_accepted(tab: BrowserTab) -> List<Bool> {
  ["Hana", "Ren"].flat_map(
    child => ["Nasu miso", "Nasu omelette"].map(dish => is_accepted(tab, child, dish))
  )
}

test "a child who can't have egg is given eggplant, while it's marked as fine for them" {
  tab = open_with_eggplant()
  expect nasu_accepted(tab) == [false, false, false, false] and tab.count(css(".use")) == 0

  toggle_mark(tab, "Eggplant", "egg")
  expect tab.is_disabled("Eggs is fine for Hana, under egg")
  expect nasu_accepted(tab) == [true, false, false, false]
  tab.reload()
  expect nasu_accepted(tab) == [true, false, false, false]
  expect tab.count(css(".lacquer-1 .use")) == 2 and tab.count(css(".lacquer-0 .use")) == 0

  tab.click("Use spare Nasu miso for Hana on Monday")
  expect tab.count(css(".excluded, .serious")) == 0
  toggle_mark(tab, "Eggplant", "egg")
  tab.click("Week")
  expect tab.texts(css(".excluded")) == ["has egg"]
  expect tab.texts(css(".serious p")) == ["Hana can't have the Nasu miso on Mon, Mar 1."]
}

// Whether the dish in Ren's Monday box reaches Hana by a suggestion, by the list, by typing and by
// copying his box, and then whether the page has no warning about it.
fn ways_open_to_hana(tab: BrowserTab, dish: Str) -> List<Bool> {
  tab.click("Week")
  is_suggested = tab.is_visible("Use spare {dish} for Hana on Tuesday")
  tab.click("Hana, Thursday, Main")
  is_listed = tab.texts(css("[role=option] .name")).has(dish)
  tab.press("escape")
  is_typed = is_accepted(tab, "Hana", dish)
  tab.click("Hana's box on Monday")
  tab.click("Fill from Ren's box")
  is_copied = tab.value("Hana, Monday, Main") == dish
  [is_suggested, is_listed, is_typed, is_copied, tab.count(css(".excluded, .serious")) == 0]
}

test "whichever of a dish's names is caught, marking it opens every way into the box" {
  set_time_limit(120s)
  (saved, excluded, name, dish): (Text, Text, Text, Dish) = each(
    ("egg", "egg", "Eggplant", recipe("Fry", from: "Eggplant")),
    ("buckwheat", "buckwheat", "Yakisoba", recipe("Yakisoba")),
    ("たこ", "たこ", "タコライス", Dish { ..recipe("Taco rice"), other_name: "タコライス" }),
    ("milk", "milk", "Cheese", recipe("Toast", from: "Cheese")),
    ("いか・乳", "乳", "豆乳", recipe("Soup", from: "豆乳")),
  )

  var home = family()
  home.change_child(hana, child => child.excluded = [])
  dish_id = serve(edit home, Dish { ..dish, batch_size: 9 }, [monday])
  home.put(cell_on(wednesday, hana), dish_id)
  home.change_child(hana, child => child.excluded = [saved])
  tab = open_on_sunday(home)
  expect ways_open_to_hana(tab, dish.name) == [false; 5]
  toggle_mark(tab, name, excluded)
  expect ways_open_to_hana(tab, dish.name) == [true; 5]
}

test "a mark under one exclusion doesn't count for another, and goes when its own is removed" {
  var home = hana_alone(["wheat", "soy"])
  home.add_dish(made_of(recipe("Teriyaki"), ["Chicken", "Soy sauce"]))
  tab = open_on_sunday(home)
  toggle_mark(tab, "Soy sauce", "wheat")
  expect tab.texts(css(".ruled-out"))
    == ["wheat rules out none of your dishes.", "soy rules out Teriyaki."]
  expect not is_accepted(tab, "Hana", "Teriyaki")
  toggle_mark(tab, "Soy sauce", "soy")
  expect is_accepted(tab, "Hana", "Teriyaki")

  tab.click("Family")
  tab.click("Remove: wheat")
  enter(tab, "Hana can't have", "wheat")
  expect tab.texts(css(".ruled-out"))
    == ["soy rules out none of your dishes.", "wheat rules out Teriyaki."]
  expect not is_accepted(tab, "Hana", "Teriyaki")
}

test "each name that's caught is listed once, and none starts marked" {
  var home = hana_alone(["egg"])
  home.add_dish(Dish { ..made_of(recipe("Egg roll"), ["Eggs", "Sugar"]), other_name: "たまごやき" })
  home.add_dish(made_of(recipe("Salad"), ["EGGPLANT", "Mayonnaise", "卵"]))
  home.add_dish(recipe("Fry", from: "Eggplant"))
  tab = open_on_sunday(home)
  tab.click("Family")
  expect tab.texts(css(".caught label")) == [
    "Egg roll",
    "Eggplant",
    "Eggs (is egg itself)",
    "Mayonnaise",
    "たまごやき",
    "卵 (is egg itself)",
  ]
  expect tab.count(css(".caught :checked")) == 0 and tab.count(css(".caught :disabled")) == 2
}

const eggplant_mark = "Eggplant is fine for Hana, under egg"

test "a mark can be undone and redone, and goes into a copy" {
  tab = open_with_eggplant()
  toggle_mark(tab, "Eggplant", "egg")
  tab.click("Undo")
  expect not tab.is_checked(eggplant_mark)
  tab.click("Redo")
  expect tab.is_checked(eggplant_mark)

  saved = save_copy(tab)
  toggle_mark(tab, "Eggplant", "egg")
  expect not tab.is_checked(eggplant_mark)
  open_copy(tab, saved)
  expect tab.is_checked(eggplant_mark) and nasu_accepted(tab) == [true, false, false, false]
}

test "a mark stays on show when no dish has its name, until it's unmarked" {
  var home = hana_alone(["egg"])
  home.change_child(hana, child => child.set_mark("Eggplant", "egg", true))
  tab = open_on_sunday(home)
  tab.click("Family")
  expect tab.is_checked(eggplant_mark)
  tab.click(eggplant_mark)
  expect tab.count(css(".caught")) == 0 and tab.count(css(".ruled-out.warning")) == 1
}

test "two words with \"and\" between them stay one exclusion, with a warning" {
  var home = hana_alone([])
  home.add_dish(made_of(recipe("Pudding"), ["Eggs", "Milk"]))
  tab = open_on_sunday(home)
  exclude(tab, "Hana", "eggs and milk")
  expect tab.texts(css(".ruled-out.warning"))
    == ["eggs and milk isn't named in any of your dishes. Check that it's spelled as it is there."]
}
