// Reading back what the page shows.
import test_tabs { BrowserTab, css, role }

// Each of a session's jobs, as "title / detail / minutes".
pub fn jobs_in(tab: BrowserTab, session: Str) -> List<Text> {
  list = "[aria-label=\"{session}\"] li"
  List.filled_by(tab.count(css(list)), i => {
    tab.texts(css("{list}:nth-child({i + 1}) :is(b, small, .minutes)")).join(" / ")
  })
}

// Such as "15 of 20 min".
pub fn reading(tab: BrowserTab, session: Str) -> Text {
  tab.texts(css("[aria-label='{session}'] .reading")).join(", ")
}

pub fn notes_in(tab: BrowserTab, session: Str) -> List<Text> {
  tab.texts(css("[aria-label='{session}'] .card-note"))
}

// The sessions that have a job to cook that dish, once for each job.
pub fn sessions_cooking(tab: BrowserTab, dish: Str) -> List<Text> {
  names = tab.texts(css(".session h3"))
    .map(title => title.words().list()[..2].join(" ").replace("Now", ""))
  names.flat_map(name => List.filled(tab.count(css("[aria-label='{name}'] b", text: dish)), name))
}

pub fn menu_of(tab: BrowserTab, job: Str) -> List<Text> {
  tab.click("Move or size {job}")
  items = tab.texts(role(:menuitem))
  tab.press("escape")
  items
}

// Such as "4 portions, 1 to pack, 0 stored, 3 wasted".
pub fn totals(tab: BrowserTab) -> Text { tab.texts(css(".tally p > *")).join(", ") }

// Such as "Potatoes, 200 g".
pub fn shopping(tab: BrowserTab) -> List<Text> {
  tab.click("Shopping")
  lines = tab.texts(css(".line :is(.name, b)")).chunks(2).map(line => line.join(", "))
  tab.click("Week")
  lines
}

// The first few columns of the table that's on show, a row at a time, as "Stew | Sunday prep | 4".
pub fn rows(tab: BrowserTab, columns: Int = 3) -> List<Text> {
  tab.texts(css("tbody td:nth-child(-n + {columns})")).chunks(columns).map(row => row.join(" | "))
}

// Goes from Week to Portions and back, for its rows as "dish | made | portions".
pub fn batches_listed(tab: BrowserTab) -> List<Text> {
  tab.click("Portions")
  listed = rows(tab)
  tab.click("Week")
  listed
}
