// Splits a line into words, numbers and punctuation, and steps through them.
import ./alphabet
import ./sizes { Span }

// Why a line can't be understood, in words for the designer.
pub data Unreadable { message: Text }

type Kind = word | number | mark

// `text` is in lower case.
data Token { kind: Kind, text: Text, span: Span }

pub type Words { tokens: List<Token>, at: Size = 0 }

const digits = ascii_set("0123456789")
const word_bytes = ascii_set_where(byte => byte is 'a'..='z' | 'A'..='Z' | '0'..='9' | '&')

// The digits that end a word are a number, so "k2" is two tokens and "k2tog" is one.
// Reading begins at the offset `from`.
pub fn Words.new(line: Str, from: Size = 0) -> Words {
  var tokens = List<Token>(), start = from
  while line[start..].first_chars(1).char_list() is [first] {
    rest = line[start..]
    (kind, text) = match first {
      '0'..='9' => (Kind.number, rest[..rest.bytes.skip(0, digits)])
      'a'..='z' | 'A'..='Z' =>
        (Kind.word, rest[..rest.bytes.skip(0, word_bytes)].trim_end_chars(digits))
      else => (Kind.mark, rest.first_chars(1))
    }

    span = Span { start, end: start + text.size }
    if not first.is_space() { tokens.push(Token { kind, text: text.lower_ascii(), span }) }
    start = span.end
  }

  Words { tokens }
}

pub fn Words.is_done(self) -> Bool { @at >= @tokens.size }

// Whether one of `choices` comes next, or that many tokens `ahead`.
pub fn Words.sees(self, choices: [Str], ahead: Size = 0) -> Bool {
  @tokens.get(@at + ahead) is some(token) and choices.any(choice => choice == token.text)
}

pub fn Words.sees_number(self, ahead: Size = 0) -> Bool {
  @tokens.get(@at + ahead)?.kind == :number
}

pub fn Words.sees_common_fraction(self) -> Bool {
  @tokens.get(@at) is some(token)
    and token.text.decode_char(0) is some((first, _))
    and alphabet.kind_of(first) is :common_fraction
}

// Takes one of `choices` if it comes next.
pub fn Words.eat(edit self, choices: [Str]) -> Bool {
  if not @sees(choices) { return false }
  @at += 1
  true
}

// Takes all of `phrase`, or none of it.
pub fn Words.eat_phrase(edit self, phrase: [Str]) -> Bool {
  for ahead, word in phrase {
    if not @sees([word], ahead) { return false }
  }

  @at += phrase.size
  true
}

// Takes the word for stitches if it comes next.
pub fn Words.eat_unit(edit self) -> Bool { @eat(["st", "sts", "stitch", "stitches"]) }

pub fn Words.need(edit self, text: Str) {
  if not @eat([text]) { fail @expected("“{text}”") }
}

pub fn Words.word(edit self, description: Str) -> Text {
  if @tokens.get(@at)?.kind != :word { fail @expected(description) }
  @at += 1
  @tokens[@at - 1].text
}

pub fn Words.number(edit self) -> Size {
  if not @sees_number() { fail @expected("a number") }
  text = @tokens[@at].text
  @at += 1
  if text.to_int() is some(number) and Size.of(number) is some(count) { return count }
  fail Unreadable { message: "{text} is too large to count." }
}

// Takes whatever comes next, and returns its text.
pub fn Words.skip(edit self) -> Text? {
  text = (try @tokens.get(@at)).text
  @at += 1
  text
}

// Whether at most a full stop is left.
pub fn Words.is_at_full_stop(self) -> Bool {
  @is_done() or (@sees(["."]) and @at + 1 == @tokens.size)
}

// A line may end in a full stop.
pub fn Words.finish(edit self) {
  _ = @eat(["."])
  if not @is_done() { fail @expected("the end of the line") }
}

pub fn Words.expected(self, description: Str) -> Unreadable {
  found = if @tokens.get(@at) is some(token) { "found “{token.text}”" } else { "the line ends" }
  Unreadable { message: "Expected {description}, but {found}." }
}

// A place to pass to `span_since`.
pub fn Words.position(self) -> Size { @at }

// At least one token has to have been taken since `position`.
pub fn Words.span_since(self, position: Size) -> Span {
  Span { start: @tokens[position].span.start, end: @tokens[@at - 1].span.end }
}

test "a line is split into tokens" {
  expect Words.new("K12,k2tog—w&t 38sts").tokens.map(token => token.text)
    == ["k", "12", ",", "k2tog", "—", "w&t", "38", "sts"]
}
