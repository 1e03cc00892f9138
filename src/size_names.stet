// The line that names the sizes, such as "Sizes: S (M, L)".
import unicode
import ./instruction

// Returns none if it isn't such a line. A name that's being retyped is empty, and keeps its place.
pub fn parse(line: Str) -> List<Text>? {
  (heading, rest) = instruction.cut_note(line).0.cut(':')
  if not heading.trim().equals_no_case_ascii("sizes") { return none }

  listed = (try rest).trim().trim_prefix("[")
  names = listed.replace("(", ",").replace("[", ",").replace(")", "").replace("]", "")
  names.split(',').map(name => Text(name.trim()))
}

// A size's name as a part of a file's name.
pub fn for_file(name: Str) -> Text {
  unicode
    .split_where(name, char => not (unicode.is_letter(char) or char.is_digit()))
    .filter(part => not part.is_empty())
    .join("-")
}

// Names with the same key have the same file, on a disk that ignores case.
fn file_key(name: Str) -> Text { unicode.name_key(for_file(name)) }

pub fn complaint(names: [Text], size: Size) -> Text? {
  require size < names.size

  // A size that can be exported has a file that's no other size's.
  claim if result is none {
    every other in 0..names.size {
      other == size or file_key(names[other]) != file_key(names[size])
    }
  }

  key = file_key(names[size])
  if key.is_empty() { return "Size number {size + 1} needs a name." }
  for other, name in names {
    if other != size and file_key(name) == key {
      (first, second) = (names[min(size, other)], names[max(size, other)])
      return "The sizes “{first}” and “{second}” need names that differ more."
    }
  }

  none
}

test "each way of listing sizes is read" {
  expect parse(
    each("Sizes: S (M, L)", "sizes: S, M, L  # adult", "Sizes: [S, M, L]", "SIZES: S [M,L]")
  ) == ["S", "M", "L"]
  expect parse("Sizes:  (36, 40)") == ["", "36", "40"]
  expect parse(each("# Sizes: S", "Sizes", "Row 1: knit")) is none
}

test for_file {
  "0-3 mois" => "0-3-mois"
  "../S/M\"" => "S-M"
  "Größe 2"  => "Größe-2"
}

test "a size needs a name of its own" {
  names: List<Text> = ["S/M", "", "s-m", "L"]
  expect complaint(names, 3) is none
  expect complaint(names, 1) == "Size number 2 needs a name."
  expect complaint(names, each(0, 2)) == "The sizes “S/M” and “s-m” need names that differ more."
}
