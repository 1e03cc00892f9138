// A whole pattern, counted in every size.
import ./instruction
import ./line { Line }
import ./parsing { Heading }
import ./reading
import ./size_names
import ./size_lists { Place }
import ./sizes { Piece }

part proofs/pattern

pub data SizedPattern { name: Text, lines: List<Line> }

pub fn SizedPattern.first_problem(self) -> Size? { @lines.find_where(line => line.has_problem()) }

// `pieces` has each line as it was written.
pub type Pattern { pub readonly pieces: List<List<Piece>>, pub readonly sizes: List<SizedPattern> }
  // Every size has every line, counted as it was read.
  claim every size in @sizes {
    size.lines.size == @pieces.size and reading.is_counted(size.lines)
  }

pub fn Pattern.new(text: Str) -> Pattern { Pattern.of_lines(text.split('\n').list()) }

fn Pattern.of_lines(lines: [Str]) -> Pattern {
  claim is_pattern_of(result, lines)

  naming = naming_in(lines)
  pieces = List.filled_by(lines.size, at => naming.split(lines[at], at))
  sized = List.filled_by(naming.names.size, size => naming.read_size(pieces, size))
  Pattern { pieces, sizes: sized }
}

pub fn Pattern.has_problem_at(self, line: Size) -> Bool {
  @sizes.any(size => size.lines[line].has_problem())
}

pub fn Pattern.problem_lines(self) -> List<Size> {
  List.filled_by(@pieces.size, line => Size(line)).filter(line => @has_problem_at(line))
}

// The sizes' names, and the line that gives them.
data Naming { names: List<Text>, line: Size? }

fn naming_in(lines: [Str]) -> Naming {
  for at, line in lines {
    if size_names.parse(line) is some(names) { return Naming { names, line: at } }
  }

  Naming { names: ["One size"], line: none }
}

// Sizes may be named by numbers, which aren't a list to pick from. The note after them can have
// lists.
fn Naming.split(self, text: Str, at: Size) -> List<Piece> {
  if at != @line { return sizes.split(text, @names.size) }
  sizes.split_from(text, instruction.cut_note(text).0.size, @names.size)
}

fn Naming.read_size(self, pieces: [List<Piece>], size: Size) -> SizedPattern {
  claim every line in pieces { sizes.line_for(line, size, @names.size) returns _ }

  heading = @line.map(line => Heading { line, complaint: size_names.complaint(@names, size) })
  lines = pieces.map(line => sizes.line_for(line, size, @names.size))
  SizedPattern { name: @names[size], lines: reading.read(lines, heading) }
}

// Retyping one size's number, on any line but the one that names the sizes, changes nothing in
// another size: not its lines, its counts or its problems, which are all that its chart and its
// export are made from. The exception is a split fraction, which is a problem in every size.
pub proof fn retyping_keeps_other_sizes(
  a: [Str],
  in_a: Place,
  b: [Str],
  in_b: Place,
  line: Size,
  edited: Size,
  other: Size,
) {
  require line < a.size == b.size and every at in 0..a.size { at == line or a[at] == b[at] }
  require size_names.parse(a[line]) is none and size_names.parse(b[line]) is none
  require Pattern.of_lines(a) returns _ and Pattern.of_lines(b) returns _

  spec was = Pattern.of_lines(a)
  spec now = Pattern.of_lines(b)

  require other < was.sizes.size and other != edited
  require sizes.is_retyped(a[line], in_a, b[line], in_b, edited, was.sizes.size)
  require a[line].is_boundary(in_a.start) and b[line].is_boundary(in_b.start)
  require edited > 0
    or sizes.has_split_fraction(was.pieces[line]) == sizes.has_split_fraction(now.pieces[line])

  claim now.sizes.get(other) == was.sizes[other]

  count = was.sizes.size
  prove naming_in(a) == naming_in(b)
  prove naming_in(a).line != line
  line_is_split(was, a, line)
  line_is_split(now, b, line)
  size_gets_line(was, a, other, line)
  size_gets_line(now, b, other, line)
  sizes.retyping_keeps_other_lines(a[line], in_a, b[line], in_b, edited, other, count)
  size_reads_own_lines(naming_in(a), was.pieces, now.pieces, other)
}
