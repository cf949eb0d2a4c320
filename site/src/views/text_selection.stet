// Selecting all of a field's text, so that typing replaces it.
import browser

pub fn select_text(handle: EventHandle) {
  if event_of(handle)?.target?.as<HTMLInputElement>() is some(field) { field.select() }
}
