fn heading_of(title: Str) -> Text { Document(Plan {}, title: title).heading() }

// This is the rule for a character in section 2.2 of XML 1.0.
fn is_legal_xml(code: u32) -> Bool {
  code is 0x9 | 0xA | 0xD | 0x20..=0xD7FF | 0xE000..=0xFFFD | 0x10000..=0x10FFFF
}

test "whatever character is in the title, the heading can go in an SVG file" {
  set_time_limit(2m)
  for code in u32(0)..0x10100 {
    letter = Char.of(code) else continue
    for shown in heading_of("a{letter}b").chars { expect is_legal_xml(u32(shown)) }
  }
}

test "a heading keeps the letters of any script, and is never blank" {
  expect heading_of(" Kopalnia Wieliczka – 塩 ⛏ ") == "Kopalnia Wieliczka – 塩 ⛏"
  expect heading_of(each("", " ", "\u{1}")) == untitled
}
