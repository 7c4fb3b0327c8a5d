// In these samples, # is the anchor. A title counts whatever it's joined to.
fn has(style: Style, kind: Kind, sample: Str) -> Bool {
  (lexicon, text, anchor) =
    (Lexicon.new(style), sample.replace("#", ""), sample.bytes.find_or_end('#'))
  if kind is :title { return lexicon.find_title(text, anchor) is not none }
  lexicon.has(kind, text, anchor)
}

test "an entry matches a whole word, and needs a capital if it has one" {
  for sample in ["Dr#.", "Ask DR#.", "then-Gov#.", "“Dr#.", "Lt.Gov#.", "VS#.", "so, e.g#."] {
    expect has(Style {}, :title, sample)
  }

  for sample in ["#.", "dr#.", "FDr#.", "éDr#.", "3Dr#.", "Dr#ive", "g#.", "Inc#."] {
    expect not has(Style {}, :title, sample)
  }

  expect has(Style {}, :abbreviation, "a sales rep#.")
  expect not has(Style {}, :abbreviation, "critical mass#.")
}

test "a desk's entries may be long, or not ASCII" {
  style = Style { titles: ["Archimandrite.", "Dña", "Mª."] }
  for sample in ["the Archimandrite#.", "Dña#.", "la Mª#."] { expect has(style, :title, sample) }
  for sample in ["the Xrchimandrite#.", "Doña#.", "Dr#."] { expect not has(style, :title, sample) }
}

test "only a title has more spellings" {
  style = Style { titles: ["DÑA.", "Évq.", "Ass't.", "Aǰ."], abbreviations: ["Cía.", "Ass'n."] }
  for sample in ["Dña#.", "ÉVQ#.", "ASS’T#.", "Aǰ#."] { expect has(style, :title, sample) }
  for sample in ["dña#.", "DNA#.", "évq#.", "Ass‘t#."] { expect not has(style, :title, sample) }
  expect has(style, :abbreviation, "an ass’t#.")
  expect not has(style, :abbreviation, each("CÍA#.", "Ass’n#."))
}

test "an exception matches at each of its stops, however it's wrapped" {
  style = Style { exceptions: ["Oh  My! Go. Now"] }
  expect has(style, :exception, "Oh My#! Go. Now")
  expect has(style, :exception, "at OH\r\nMY! GO#.\u{a0} NOW, he")
  for sample in ["Oh My#! Go. Nowhere", "Oh My#! Go.", "OhMy#! Go. Now", "My#! Go. Now"] {
    expect not has(style, :exception, sample)
  }
}

test "an entry that could never match is refused" {
  expect Lexicon.new(Style { titles: [each("", ".", "Dr..", "Lt. Gov.")] }) fails BadEntry { .. }
  expect Lexicon.new(Style { exceptions: ["Yahoo"] }) fails BadEntry { entry: "Yahoo", .. }
}

test "a key holds the last word's bytes, whatever comes before it" {
  for value in 0..256 {
    for length in 0..10 {
      text = concat([[u8(value)], "aZ09Azbcd"[..length]])
      var key: u64 = 0
      for byte in reverse text.last_items(8) {
        if not (byte.is_letter() or byte.is_digit()) { break }
        key = (key << 8) | u64(byte.lower_ascii())
      }

      expect word_key(text, text.size) == key
    }
  }
}
