// The names that common allergens go by, in English, kana and kanji. They're the eight that Japan's
// food labels have long had to name, and sesame and soy.
import ./names { key_of }

// The usual English name comes first. Each name is in the singular, and is written as its own key.
// `foods` are those that the owner has listed as having it, written as Family shows them.
pub data Allergen { names: List<Text>, foods: List<Text> = [] }

pub const allergens: List<Allergen> = [
  Allergen { names: ["egg", "卵", "たまご", "玉子", "鶏卵"], foods: ["mayonnaise", "マヨネーズ"] },
  Allergen {
    names: ["milk", "dairy", "乳", "牛乳", "ぎゅうにゅう", "みるく", "乳製品"],
    foods: ["cheese", "butter", "yogurt", "cream", "チーズ", "バター", "ヨーグルト", "クリーム"],
  },
  Allergen {
    names: ["wheat", "小麦", "こむぎ"],
    foods: [
      "flour", "panko", "bread", "udon", "pasta", "soy sauce", "薄力粉", "パン粉", "食パン",
      "うどん", "パスタ", "しょうゆ", "醤油",
    ],
  },
  Allergen { names: ["shrimp", "prawn", "えび", "海老"] },
  Allergen { names: ["crab", "かに", "蟹"] },
  Allergen { names: ["buckwheat", "soba", "そば", "蕎麦"] },
  Allergen { names: ["peanut", "落花生", "らっかせい", "ぴーなっつ", "ぴーなつ"] },
  Allergen { names: ["walnut", "くるみ", "胡桃"] },
  Allergen { names: ["sesame", "ごま", "胡麻"] },
  Allergen {
    names: ["soy", "soya", "soybean", "大豆", "だいず"],
    foods: [
      "tofu", "miso", "edamame", "natto", "とうふ", "豆腐", "みそ", "味噌", "えだまめ", "枝豆",
      "納豆", "豆乳", "しょうゆ", "醤油",
    ],
  },
]

expect allergens.all(allergen => allergen.names.all(name => key_of(name) == name))
