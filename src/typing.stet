// Evens out the different ways that people and their editors type the same text.
import unicode

// Returns the text with single spaces, plain apostrophes, accents joined to their letters and no
// invisible characters. Names are compared and filed in this form.
pub fn normalize(text: Str) -> Text {
  var visible = ""
  visible.reserve(text.size)
  for c in text.chars {
    if is_apostrophe(c) {
      visible.push('\'')
    } else if not unicode.is_default_ignorable(c) {
      visible.push_char(c)
    }
  }

  unicode.nfc(unicode.words(visible).join(" "))
}

pub fn looks_blank(text: Str) -> Bool {
  text.chars.all(c => c.is_space() or unicode.is_default_ignorable(c))
}

pub fn is_space_or_sign(c: Char) -> Bool { c.is_space() or unicode.is_punctuation_or_symbol(c) }

// Folding case takes ŉ and ẚ apart, and the apostrophes that come out have to be plain too.
pub fn with_plain_apostrophes(folded: Str) -> Text { folded.replace("ʼ", "'").replace("ʾ", "'") }

fn is_apostrophe(c: Char) -> Bool {
  match c {
    '‘' | '’' | '‛' | '＇' => true
    // Accents and primes get typed in place of one.
    '`' | '´' | 'ˊ' | '\u{02cb}' | 'ˈ' | 'ʹ' | '′' | '\u{2035}' => true
    // Romanized Arabic, Amharic and Uzbek names, among others, use these for a glottal stop.
    'ʻ' | 'ʼ' | 'ʽ' | 'ʾ' | 'ʿ' | 'ꞌ' | 'Ꞌ' => true
    else => false
  }
}
