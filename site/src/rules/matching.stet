// Finding an excluded word in a name. This is only about text: it knows nothing of children or of
// dishes.
import unicode
import ./allergens { Allergen, allergens }
import ./names { key_of }

// It's safer to match too much than too little, so "nuts" is found in "walnut", and "egg" in
// "eggplant" as well as in "mayonnaise (egg)".
pub fn mentions(name: Str, excluded: Str) -> Bool {
  claim if name == excluded { result }

  // Dropping an ending only ever finds more.
  claim if key_of(name).contains(key_of(excluded)) { result }

  name_key = key_of(name)
  if name == excluded or name_key.contains(stem(key_of(excluded))) { return true }

  // Saved data may have a whole list as one exclusion.
  parts_of(excluded).any(part => is_spelled_in(name_key, spellings_of(part)))
}

// A name's key, without the gaps and the punctuation.
fn letters_of(name: Str) -> Text { words_of(key_of(name)).join("") }

// Working these out for each name that's checked would slow the grid.
const spelled_allergens =
  allergens.map(it => Allergen { ..it, foods: it.foods.map(food => letters_of(food)) })

// It has no names or foods if the word isn't a common allergen.
fn allergen_called(letters: Str) -> Allergen {
  root = stem(letters)
  spelled_allergens.first_where(it => it.names.any(name => stem(name) == root))
    else Allergen { names: [] }
}

// The letters to look for. A common allergen is looked for by all its names, and in its foods.
fn spellings_of(excluded: Str) -> List<Text> {
  letters = letters_of(excluded)
  if letters.is_empty() { return [] }

  allergen = allergen_called(letters)
  var spellings: List<Text> = [stem(letters)]
  spellings.extend(allergen.names + allergen.foods)
  if letters.strip_suffix("ves") is some(rest) { spellings.push("{rest}f") }
  if letters.strip_suffix("f") is some(rest) { spellings.push("{rest}ves") }
  spellings
}

// They may run across a gap, as "soybean" does in "soy beans", but only from the start of a word,
// or "egg" would be found in "veg gyoza".
fn is_spelled_in(name_key: Str, spellings: [Text]) -> Bool {
  words = words_of(name_key)
  for i, word in words {
    rest = words[i..].join("")
    if spellings.any(letters => word.contains(letters) or rest.starts_with(letters)) { return true }
  }

  false
}

fn words_of(text: Str) -> List<Str> {
  unicode.split_where(text, letter => not unicode.is_word_char(letter))
}

const list_marks: List<Text> = ["，", "、", "､", "・", "･", ";", "；", "/", "\u{ff0f}"]

// Parts a list that was typed as one entry, such as "卵・乳", and drops blanks and repeats.
pub fn exclusions_from(entries: [Text]) -> List<Text> {
  var found = List<Text>()
  for part in parts_of(entries.join(",")) {
    key = key_of(part)
    if not key.is_empty() and not found.any(it => key_of(it) == key) {
      found.push(unicode.trim(part))
    }
  }

  found
}

// Japanese has no spaces within a name, so there they part a list too.
fn parts_of(entry: Str) -> List<Text> {
  var listed: Text = entry
  for mark in list_marks { listed = listed.replace(mark, ",") }

  var parts = List<Text>()
  for part in listed.split(',') {
    if key_of(part).bytes.any(byte => byte is 'a'..='z') {
      parts.push(part)
    } else {
      for word in unicode.words(part) { parts.push(word) }
    }
  }

  parts
}

// Drops the ending that tells an English plural from its singular.
fn stem(word: Str) -> Str {
  claim word.starts_with(result)

  if word.size > 4 {
    for ending in ["ies", "y"] {
      if word.strip_suffix(ending) is some(rest) { return rest }
    }

    if ["oes", "ses", "xes", "ches", "shes"].any(ending => word.ends_with(ending)) {
      return word[..word.size - 2]
    }
  }

  if word.size > 3 { word.strip_suffix("s") else word } else { word }
}

// Any name can be marked but the exclusion itself, in the singular or the plural, and its
// allergen's other names.
pub fn can_be_marked(name: Str, excluded: Str) -> Bool {
  claim if key_of(name) == key_of(excluded) { not result }

  letters = letters_of(name)
  own = letters_of(excluded)
  not is_same_word(letters, own)
    and not allergen_called(own).names.any(other => is_same_word(letters, other))
}

fn is_same_word(one: Str, other: Str) -> Bool {
  one == other or is_plural_of(one, other) or is_plural_of(other, one)
}

const plural_endings: List<(Text, Text)> = [("", "s"), ("", "es"), ("y", "ies"), ("f", "ves")]

fn is_plural_of(plural: Str, singular: Str) -> Bool {
  plural_endings.any(
    ((one, many)) => singular.strip_suffix(one) is some(rest) and plural == "{rest}{many}"
  )
}
