// The abbreviations, with the stitches that each uses and makes.
import ./count { Effect }

// An entry in an export's key. A stitch of the pattern's own may have a manner's name.
pub data Term { name: Text, meaning: Text, is_manner: Bool = false }

// What a step does with a marker. A psso may have such a step `inside` it, which can't be worked.
pub type Marking = place | slip | remove | inside

// A chart shows the right side of the work, so a stitch has another symbol in a wrong-side row.
// `takes_count` is for those that are written with a number, as k2 is. `parts` explains one that's
// written as several, such as "sl1, k1, psso".
pub data Stitch {
  name: Text,
  effect: Effect,
  symbol: Char,
  wrong_side_symbol: Char,
  meaning: Text,
  takes_count: Bool = false,
  parts: List<Term> = [],
  marking: Marking? = none,
}

pub table Standard | used: Size | made: Size | front: Char | back: Char | meaning: Str {
  k                | 1          | 1          | '│'         | '•'        | "knit"
  p                | 1          | 1          | '•'         | '│'        | "purl"
  sl               | 1          | 1          | 'V'         | 'V'        | "slip"
  yo               | 0          | 1          | 'O'         | 'O'        | "yarn over"
  m                | 0          | 1          | 'M'         | 'M'        | "make a stitch"
  m1l              | 0          | 1          | 'M'         | 'M'        | "make one, leaning left"
  m1r              | 0          | 1          | 'M'         | 'M'        | "make one, leaning right"
  m1p              | 0          | 1          | 'M'         | 'M'        | "make one purlwise"
  kfb              | 1          | 2          | 'Y'         | 'Y'        | "knit into the front and back"
  pfb              | 1          | 2          | 'Y'         | 'Y'        | "purl into the front and back"
  k2tog            | 2          | 1          | '/'         | '%'        | "knit 2 together"
  p2tog            | 2          | 1          | '%'         | '/'        | "purl 2 together"
  ssk              | 2          | 1          | '\\'        | '&'        | "slip, slip, knit those 2 together"
  ssp              | 2          | 1          | '&'         | '\\'       | "slip, slip, purl those 2 together"
  skp              | 2          | 1          | '\\'        | '&'        | "slip 1, knit 1, pass the slipped stitch over"
  k3tog            | 3          | 1          | 'Λ'         | 'Λ'        | "knit 3 together"
  p3tog            | 3          | 1          | 'Λ'         | 'Λ'        | "purl 3 together"
  sssk             | 3          | 1          | 'Λ'         | 'Λ'        | "slip 3 singly, knit them together"
  sk2p             | 3          | 1          | 'Λ'         | 'Λ'        | "slip 1, k2tog, pass the slipped stitch over"
  s2kp             | 3          | 1          | 'Λ'         | 'Λ'        | "slip 2 together, knit 1, pass both over"
  c4f              | 4          | 4          | '<'         | '<'        | "cross 4 stitches, holding 2 in front"
  c4b              | 4          | 4          | '>'         | '>'        | "cross 4 stitches, holding 2 behind"
  c6f              | 6          | 6          | '<'         | '<'        | "cross 6 stitches, holding 3 in front"
  c6b              | 6          | 6          | '>'         | '>'        | "cross 6 stitches, holding 3 behind"
  co               | 0          | 1          | '+'         | '+'        | "cast on"
  bo               | 1          | 0          | '∩'         | '∩'        | "bind off"
  pm               | 0          | 0          | ' '         | ' '        | "place a marker"
  sm               | 0          | 0          | ' '         | ' '        | "slip the marker"
  rm               | 0          | 0          | ' '         | ' '        | "remove the marker"
}

// A way of working a stitch, which doesn't affect the count.
pub table Manner | meaning: Str {
  tbl            | "through the back loop"
  wyif           | "with the yarn in front"
  wyib           | "with the yarn at the back"
  kwise          | "as if to knit"
  knitwise       | "as if to knit"
  pwise          | "as if to purl"
  purlwise       | "as if to purl"
}

pub fn Manner.term(self) -> Term { Term { name: @name, meaning: @meaning, is_manner: true } }

pub fn Standard.stitch(self) -> Stitch {
  Stitch {
    name: @name,
    effect: Effect { used: @used, made: @made },
    symbol: @front,
    wrong_side_symbol: @back,
    meaning: @meaning,
    takes_count: self is :k | :p | :sl | :m | :co | :bo,
    marking: marking_of(self),
  }
}

table marking_of(stitch: Standard) -> Marking? {
  :pm  => :place
  :sm  => :slip
  :rm  => :remove
  else => none
}

// Whether it can run to the end after other steps with no brackets, as long as it has no number.
pub fn Stitch.is_plain(self) -> Bool { @name is "k" | "p" | "sl" | "bo" }

// A stitch such as "sl1, k1, psso". `steps`, `terms` and `effect` are for what comes before the
// slipped ones are passed.
pub fn passed_over(steps: Str, terms: [Term], effect: Effect, passed: Size) -> Stitch {
  require passed < effect.made

  pass = if passed == 1 {
    Term { name: "psso", meaning: "pass the slipped stitch over what was worked after it" }
  } else {
    Term { name: "p2sso", meaning: "pass the 2 slipped stitches over what was worked after them" }
  }

  looks_like = if effect.used > 2 { Standard.sk2p } else { Standard.skp }
  Stitch {
    ..looks_like.stitch(),
    name: "{steps}, {pass.name}",
    effect: Effect { ..effect, made: effect.made - passed },
    meaning: pass.meaning,
    parts: terms + [pass],
  }
}

// What has to be explained to a knitter who meets it.
pub fn Stitch.terms(self) -> List<Term> {
  if @parts.is_empty() { [Term { name: @name, meaning: @meaning }] } else { @parts }
}

// A stitch that the pattern defines. It's charted as its initial, and explained by its note.
pub fn defined(name: Str, effect: Effect, note: Str) -> Stitch {
  require name.size > 0

  meaning: Text = if note.is_empty() { "uses {effect.used}, makes {effect.made}" } else { note }
  symbol = Char(name[0].upper_ascii())
  Stitch { name, effect, symbol, wrong_side_symbol: symbol, meaning }
}

table alias(word: Str) -> Standard? {
  "knit"          => :k
  "purl"          => :p
  "slip"          => :sl
  "make"          => :m
  "yfwd" or "yrn" => :yo
  "skpo"          => :skp
  "cdd"           => :s2kp
  else            => none
}

// `word` is in lower case. Of the pattern's `own` abbreviations, the latest counts.
pub fn find(word: Str, own: [Stitch]) -> Stitch? {
  if own.last_where(stitch => stitch.name == word) is some(stitch) { return stitch }
  (try (Standard.from_name(word) else alias(word))).stitch()
}
