import test_tabs { BrowserTab, css, open_tab, role }
import ../page_helpers/steps { enter, exclude }
import ../page_helpers/visits { open_on_sunday }
import ../rules/child { Child }
import ../rules/kitchen { family, hana, monday, recipe, serve }

with test_tabs

fn open_family() -> BrowserTab {
  var home = family()
  serve(edit home, recipe("Fry", fridge: 0, from: "Shrimp"), [monday])
  serve(edit home, recipe("Kinpira"), [monday], :first_side)
  tab = open_on_sunday(home)
  tab.click("Family")
  tab
}

test "a new exclusion says what it rules out, and warns about the boxes that have it" {
  tab = open_family()
  enter(tab, "Ren can't have", "shrimps")
  expect tab.texts(css(".ruled-out")) == [
    "shrimps rules out Fry.",
    "egg isn't named in any of your dishes. Check that it's spelled as it is there.",
  ]
  expect tab.texts(css(".serious p")) == ["Ren can't have the Fry on Mon, Mar 1."]

  tab.click("Week")
  expect tab.texts(css(".excluded")) == ["has shrimps"]
  tab.click("Empty those cells")
  expect tab.value("Ren, Monday, Main") == "" and tab.value("Ren, Monday, Side 1") == "Kinpira"
  expect tab.count(css(".serious")) == 0
}

test "an exclusion that's typed and left is kept, and stops the suggestion" {
  tab = open_family()
  tab.click("Week")
  expect tab.is_visible("Use spare Fry for Hana on Monday")
  tab.click("Family")
  tab.type("Hana can't have", "shrimp")
  tab.click("Week")
  expect not tab.is_visible("Use spare Fry for Hana on Monday")
}

test "children are added, renamed and removed, and a blank name is turned down" {
  tab = open_family()
  tab.click("Add a child")
  enter(tab, "Child 1's name", "Sora")
  enter(tab, "Hana's name", " ")
  expect tab.value("Hana's name") == "Hana"
  tab.click("Remove Ren")
  tab.click(role(:button, "Remove"))
  tab.click("Week")
  expect tab.texts(css("[aria-label=Monday] h4")) == ["Hana", "Sora"]
}

test "each limit on the parent's time reaches the plan" {
  tab = open_family()
  for (limit, minutes) in [
    ("Each morning", "12"),
    ("Each weekday evening", "30"),
    ("Sunday prep", "9"),
    ("Packing one box", "3"),
  ] {
    enter(tab, limit, minutes)
  }

  tab.click("Week")
  expect tab.texts(css(".session .reading")) == ["10 of 9 min", "13 of 12 min"]
  enter(tab, "Ren, Friday, Main", "kin")
  expect tab.texts(css("[aria-label='Thursday evening'] .reading")) == ["10 of 30 min"]
}

test "a limit that isn't a number of minutes isn't saved" {
  tab = open_family()
  for text in ["soon", "-5", ""] { enter(tab, "Each morning", text) }

  expect tab.is_disabled("Undo")
}

test "Enter excludes the word that was typed, and not just the first ingredient that has it" {
  tab = open_tab("/")
  exclude(tab, "Ren", "pork")
  expect tab.texts(css(".ruled-out"))[0]
    == "pork rules out Mini hamburg, Ginger pork, Tako wieners."
}

test "a list that was saved as one exclusion rules out each thing in it" {
  var home = family()
  home.change_child(hana, child => child.excluded = [each("いか・たこ", "いか\u{3000}たこ")])
  serve(edit home, recipe("Fry", from: "たこ"), [monday])
  tab = open_on_sunday(home)
  expect tab.is_visible("Use spare Fry for Ren on Tuesday")
  expect not tab.is_visible("Use spare Fry for Hana on Monday")
  tab.click("Family")
  expect tab.texts(css(".ruled-out")) == [
    "いか isn't named in any of your dishes. Check that it's spelled as it is there.",
    "たこ rules out Fry.",
  ]
}

test "an allergen that's excluded in Japanese rules out the sample's dishes that have it" {
  tab = open_tab("/")
  exclude(tab, "Ren", "たまご、ごま、小麦")
  expect tab.texts(css(".ruled-out"))[..3] == [
    "たまご rules out Mini hamburg, Tamagoyaki, Potato salad.",
    "ごま rules out Kinpira, Sesame spinach.",
    "小麦 rules out Yakisoba, Karaage, Mini hamburg, Ginger pork, Kinpira, Sesame spinach, Kabocha.",
  ]
}

test "the foods that each allergen rules out are listed, with a warning about all the others" {
  tab = open_family()
  expect tab.texts(css(".known li")) == [
    "egg: mayonnaise, マヨネーズ",
    "milk: cheese, butter, yogurt, cream, チーズ, バター, ヨーグルト, クリーム",
    "wheat: flour, panko, bread, udon, pasta, soy sauce, 薄力粉, パン粉, 食パン, うどん, パスタ, しょうゆ, 醤油",
    "soy: tofu, miso, edamame, natto, とうふ, 豆腐, みそ, 味噌, えだまめ, 枝豆, 納豆, 豆乳, しょうゆ, 醤油",
  ]
  expect tab.has_text(css(".known"), "Any other food goes only by how it's written")
}

test "a child that's added after one was removed doesn't get the other's name" {
  tab = open_tab("/")
  tab.click("Start my own")
  tab.click("Add a child")
  tab.click("Remove Child 1")
  tab.click(role(:button, "Remove"))
  tab.click("Add a child")
  tab.click("Week")
  expect tab.texts(css("[aria-label=Monday] h4")) == ["Child 2", "Child 1"]
}

test "a new child gets the lowest number that nobody has, whichever are taken" {
  taken = [3, 1, 2].filter(_ => each(false, true))
  var home = family()
  for number in taken { home.add_child(Child { name: "Child {number}" }) }
  tab = open_on_sunday(home)
  tab.click("Family")
  for number in 1..=4 {
    if taken.has(number) { continue }
    tab.click("Add a child")
    expect tab.attribute(css(".child:last-child"), "aria-label") == "Child {number}"
  }
}
