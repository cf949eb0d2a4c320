// Ren's parent, who has three dishes, and overrules the plan on the sessions' cards.
import test_tabs { BrowserTab, css, role, wait }
import ./rules/calendar { Day, Session, evening }
import ./rules/dish { Dish, Ingredient }
import ./rules/household { Household }
import ./rules/kitchen { family, hana, recipe, serve, sunday }
import ./visit { open_again }

// Each list has the days on which that dish is in Ren's box.
pub fn rens_week(
  karaage: [Day] = [],
  salad: [Day] = [],
  omelette: [Day] = [],
  now: Session = evening(sunday),
) -> Household {
  var home = family(now)
  home.remove_child(hana)
  fried = Dish {
    ..recipe("Karaage", makes: 6, minutes: 20, freezer: 14),
    ingredients: [
      Ingredient { name: "Chicken", amount: 300, unit: :gram },
      Ingredient { name: "Lemon", amount: 1 },
    ],
  }

  boiled = Dish {
    ..recipe("Salad", makes: 2, minutes: 15, course: :side),
    ingredients: [Ingredient { name: "Potatoes", amount: 200, unit: :gram }],
  }

  rolled = recipe("Omelette", makes: 1, minutes: 5, fridge: 0, course: :side, from: "Egg")
  serve(edit home, fried, karaage)
  serve(edit home, boiled, salad, :first_side)
  serve(edit home, rolled, omelette, :second_side)
  home
}

pub fn give_minutes(tab: BrowserTab, session: Str, minutes: Str) {
  tab.click("Set the minutes for {session}")
  tab.type("Minutes for this date", minutes)
  tab.click("Save")
}

// Such as "15 of 20 min".
pub fn reading(tab: BrowserTab, session: Str) -> Text {
  tab.texts(css("[aria-label='{session}'] .reading")).join(", ")
}

// The sessions that have a job to cook that dish, once for each job.
pub fn sessions_cooking(tab: BrowserTab, dish: Str) -> List<Text> {
  names = tab.texts(css(".session h3"))
    .map(title => title.words().list()[..2].join(" ").replace("Now", ""))
  names.flat_map(name => List.filled(tab.count(css("[aria-label='{name}'] b", text: dish)), name))
}

// Each of these names a job as in "Salad, Sunday prep".
pub fn choose(tab: BrowserTab, job: Str, item: Str) {
  tab.click("Move or size {job}")
  tab.click(role(:menuitem, item))
}

pub fn size_job(tab: BrowserTab, job: Str, portions: Str) {
  choose(tab, job, "Set the portions…")
  tab.type("Portions to make", portions)
  tab.click("Save")
}

pub fn menu_of(tab: BrowserTab, job: Str) -> List<Text> {
  tab.click("Move or size {job}")
  items = tab.texts(role(:menuitem))
  tab.press("escape")
  items
}

pub fn notes_in(tab: BrowserTab, session: Str) -> List<Text> {
  tab.texts(css("[aria-label='{session}'] .card-note"))
}

pub fn totals(tab: BrowserTab) -> Text { tab.texts(css(".tally p > *")).join(", ") }

// Such as "Potatoes, 200 g".
pub fn shopping(tab: BrowserTab) -> List<Text> {
  tab.click("Shopping")
  lines = tab.texts(css(".line :is(.name, b)")).chunks(2).map(line => line.join(", "))
  tab.click("Week")
  lines
}

// The rows under Portions, as "dish | made | portions".
pub fn batches_listed(tab: BrowserTab) -> List<Text> {
  tab.click("Portions")
  rows = tab.texts(css("tbody td:nth-child(-n + 3)")).chunks(3).map(row => row.join(" | "))
  tab.click("Week")
  rows
}

pub fn close_for(tab: BrowserTab, time: Duration) -> BrowserTab {
  tab.close()
  wait(time)
  open_again()
}
