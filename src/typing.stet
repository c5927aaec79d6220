// Evens out the different ways that people and their editors type the same text.

// Returns the text with only plain apostrophes. Names are compared and filed in this form.
pub fn normalize(text: Str) -> Text {
  var plain = ""
  for c in text.chars {
    plain.push_char(if is_apostrophe(c) { '\'' } else { c })
  }

  plain
}

fn is_apostrophe(c: Char) -> Bool {
  match c {
    '‘' | '’' | '‛' | '＇' => true
    // Accents and primes get typed in place of one.
    '`' | '´' | 'ˊ' | '\u{02cb}' | 'ˈ' | 'ʹ' | '′' | '\u{2035}' => true
    // Romanized Arabic, Amharic and Uzbek names, among others, use these for a glottal stop.
    'ʻ' | 'ʼ' | 'ʽ' | 'ʾ' | 'ʿ' | 'ꞌ' | 'Ꞌ' => true
    else => false
  }
}
