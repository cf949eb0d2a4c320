// Comparing the names that people type, in English or in Japanese.
import text_search
import unicode

// Two names have the same key if they differ only in case, accents, spacing, character width, or
// in being written in katakana or hiragana.
pub fn key_of(name: Str) -> Text {
  var folded = ""
  for letter in text_search.fold(unicode.nfkc(name)).chars { folded.push_char(as_hiragana(letter)) }
  folded.words().list().join(" ")
}

fn as_hiragana(letter: Char) -> Char {
  if letter is 'ァ'..='ヶ' { Char(Int(letter) - Int('ァ') + Int('ぁ')) } else { letter }
}

expect key_of("  Sautéed\u{3000} SPINACH ") == "sauteed spinach"
expect key_of("ｺﾞﾏ") == "ごま" and key_of("ゴマ") == "ごま" and key_of("ＥＧＧ") == "egg"
