pub table Screen | label: Str {
  week           | "Week"
  shopping       | "Shopping"
  dishes         | "Dishes"
}

pub var current = Screen.week

pub fn show(screen: Screen) { @current = screen }
