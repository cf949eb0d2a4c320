pub table Screen | label: Str {
  week           | "Week"
  shopping       | "Shopping"
  portions       | "Portions"
  dishes         | "Dishes"
}

pub var current = Screen.week

pub fn show(screen: Screen) { @current = screen }
