// The characters that matter in and around a number. Three readers sort them, each for its own job:
// - size_lists.outline finds where a list starts and ends. What it takes for a part of a number is
//   given to one size alone, so it takes as little as it can.
// - misreading.sketch looks for lists to refuse, and changes no text. So it takes more characters
//   for spaces and for the marks of units.
// - length.stet reads a measurement, and knows only the fractions and inch marks of a tape measure.
//
// Two kinds are apart just where one of those tells them apart, so joining them changes answers.

pub type Kind =
  | digit
  | common_fraction
  | rare_fraction  // It can be in a list, but not in a length.
  | slash
  | dash       // It may be a minus sign, as an em dash never is.
  | quote      // It ends a measurement, so a slash after it isn't a fraction's bar.
  | unit_sign  // The sketch takes it for a quote, and the outline doesn't.
  | space
  | rare_space  // The sketch takes it for a space, but it can't be in a list.
  | other

pub fn kind_of(char: Char) -> Kind {
  match char {
    '0'..='9' => :digit
    '¼'..='¾' | '⅓' | '⅔' | '⅛'..='⅞' => :common_fraction
    '⅐'..='⅒' | '⅕'..='⅚' => :rare_fraction
    '/' | '\u{2044}' | '\u{2215}' | '\u{ff0f}' => :slash  // also fraction, division and full-width
    '-' | '\u{2010}'..='\u{2013}' | '\u{2212}' => :dash  // hyphens, the en dash and the minus sign
    '"' | '\'' | '’' | '“' | '”' | '\u{2032}' | '\u{2033}' => :quote  // The last two are primes.
    '°' | '%' => :unit_sign
    ' ' | '\t' => :space
    '\u{a0}' | '\u{2000}'..='\u{200a}' | '\u{202f}' => :space  // no-break, thin and the like
    _ if char.is_space() => :rare_space
    else => :other
  }
}

// The quotes that can stand for "inches".
pub const inch_marks: List<Str> = ["\"", "”"]
