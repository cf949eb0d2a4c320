pub table Screen | label: Str {
  week           | "Week"
  shopping       | "Shopping"
  portions       | "Portions"
  dishes         | "Dishes"
  family         | "Family"
}

pub var current = Screen.week

pub fn show(screen: Screen) { @current = screen }
