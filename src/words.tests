import unicode

fn spelled(text: Str) -> List<Text> {
  chars = text.char_list()
  split(chars).map(word => Text.from_chars(chars[word.span.start..word.span.end]))
}

test "punctuation and spaces separate words" {
  expect keys("Fed's rate: 4.5% (covid-19)") == ["fed", "s", "rate", "4", "5", "covid", "19"]
  expect keys("“Yes”—no\u{a0}maybe\u{200b}so") == ["yes", "no", "maybe", "so"]
  expect keys("").is_empty()
  expect keys(" … 🎉\u{fe0f} \u{301}").is_empty()
}

test "the ways of writing a word have one key" {
  expect keys("STRASSE") == keys("Straße")
  expect keys("ΟΔΟΣ") == keys("οδος")
  expect keys("Cafe\u{301}") == keys("café")
  expect keys("ﬁnal ＧＤＰ CO₂") == ["final", "gdp", "co2"]
  expect keys("infla\u{ad}tion") == ["inflation"]
  expect keys("ｶﾞｽ") == keys("ガス")
}

test "İ is a capital i" {
  expect keys("İZMİR") == keys("İzmir")
  expect keys("İstanbul") == keys("istanbul")
}

// The dotless ı is left out, since its capital is also i's, and README.md gives I to i alone.
test "every letter is the same word in each case, and however its accents are encoded" {
  for point in 0..0x20000 {
    c = Char.of(u32(point)) else continue
    if not unicode.is_letter(c) or c == 'ı' { continue }
    forms = [unicode.lower_char(c), unicode.upper_char(c), unicode.title_char(c)]
    for spelling in forms.map(form => "{form}") + [unicode.upper("{c}"), unicode.nfd("{c}")] {
      if spelling != "{c}" { expect keys("a{spelling}z") == keys("a{c}z") }
    }
  }
}

expect keys("résumé") != keys("resume")

test "in a script without spaces, each letter is a word" {
  expect keys("東京で2027年") == ["東", "京", "で", "2027", "年"]
  expect keys("バーAPI") == ["バ", "ー", "api"]
  expect keys("서울 날씨") == ["서울", "날씨"]
  expect spelled("ข่าว") == ["ข่", "า", "ว"]
}

test "each script that README.md lists is split into letters" {
  text = each("東京", "かな", "カナ", "ｶﾅ", "ーー", "ｰｰ", "กข", "ກຂ", "កខ", "ကခ")
  expect spelled(text) == text.char_list().map(c => "{c}")
}

test "other scripts, and every script's digits, keep their words whole" {
  word = each("нефть", "πετρέλαιο", "نفط", "נפט", "तेल", "நிதி", "ნავთი", "٢٠٢٧", "๒๕๗๐", "ⅩⅣ")
  expect spelled("({word})") == [word]
}

test "a word's span has its accents, and nothing invisible at either end" {
  expect spelled("🎉 Cafe\u{301}, \u{200e}in\u{ad}side\u{200e}!") == ["Cafe\u{301}", "in\u{ad}side"]
  expect split("🎉 é".char_list())[0].span == Span { start: 2, end: 3 }
}

test "every kind of line break starts a paragraph" {
  line_break = each("\n", "\r", "\u{b}", "\u{c}", "\u{85}", "\u{2028}", "\u{2029}")
  expect split("a b{line_break} c".char_list()).map(word => word.paragraph_start) == [0, 0, 4]
}

test "nothing else is a line break" {
  breaks = List.filled_by(0x110000, point => Char.of(u32(point)) else ' ').filter(is_line_break)
  expect Text.from_chars(breaks) == "\n\u{b}\u{c}\r\u{85}\u{2028}\u{2029}"
}

test "a word that's cut out of its text is still that one word" (text: Text) {
  expect spelled(text).flat_map(word => keys(word)) == keys(text)
}
