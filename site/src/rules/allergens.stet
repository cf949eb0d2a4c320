// The names that common allergens go by, in English, kana and kanji. They're the eight that Japan's
// food labels have long had to name, and sesame and soy.
import ./names { key_of }

// The usual English name comes first. Each is in the singular, and is written as its own key.
pub const allergen_names: List<List<Text>> = [
  ["egg", "卵", "たまご", "玉子", "鶏卵"],
  ["milk", "dairy", "乳", "牛乳", "ぎゅうにゅう", "みるく", "乳製品"],
  ["wheat", "小麦", "こむぎ"],
  ["shrimp", "prawn", "えび", "海老"],
  ["crab", "かに", "蟹"],
  ["buckwheat", "soba", "そば", "蕎麦"],
  ["peanut", "落花生", "らっかせい", "ぴーなっつ", "ぴーなつ"],
  ["walnut", "くるみ", "胡桃"],
  ["sesame", "ごま", "胡麻"],
  ["soy", "soya", "soybean", "大豆", "だいず"],
]

expect allergen_names.all(names => names.all(name => key_of(name) == name))
