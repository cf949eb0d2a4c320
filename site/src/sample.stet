// The family that a new visitor sees. Its week has a rushed morning and some spare portions, to
// show what the page does about them.
import ./rules/calendar { Session }
import ./rules/child { Child }
import ./rules/household { Household }
import ./rules/lunchbox { Lunchbox }
import ./sample_dishes { Sample }

const rens_week: List<List<Sample?>> = [
  [:rice, :karaage, :tamagoyaki, :broccoli, :strawberries],
  [:onigiri, :hamburg, :kinpira, none, :strawberries],
  [:rice, :wieners, :tamagoyaki, :spinach, :apple],
  [:yakisoba, :karaage, :potato_salad, :tomatoes, :mikan],
  [:onigiri, :hamburg, :kinpira, none, none],
]

const hanas_week: List<List<Sample?>> = [
  [:rice, :karaage, :kinpira, :broccoli, :strawberries],
  [:onigiri, :salmon, :kinpira, none, none],
  [:rice, :wieners, :kinpira, :spinach, :apple],
  [:yakisoba, :karaage, :spinach, :tomatoes, :mikan],
  [:onigiri, :salmon, :spinach, :tomatoes, none],
]

// The menu is for the first week whose cooking hasn't begun.
pub fn sample_household(now: Session) -> Household {
  week = if now <= now.week().prep_session() { now.week() } else { now.week().plus(1) }
  var home = Household(now)
  dish_ids = Map.of(Sample.all, sample => (sample, home.add_dish(sample.dish())))
  ren = home.add_child(Child { name: "Ren" })
  hana = home.add_child(Child { name: "Hana", excluded: ["egg"] })
  for (child, menu) in [(ren, rens_week), (hana, hanas_week)] {
    for offset, day in week.school_days() {
      for position, cell in (Lunchbox { day, child }).cells() {
        if menu[offset][position] is some(sample) { home.put(cell, dish_ids[sample]) }
      }
    }
  }

  home
}
