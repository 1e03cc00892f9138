// A whole pattern, counted in every size.
import ./reading { Heading, Line }
import ./size_names
import ./sizes { Piece }

pub data SizedPattern { name: Text, lines: List<Line> }

pub fn SizedPattern.first_problem(self) -> Size? { @lines.find_where(line => line.has_problem()) }

// `pieces` has each line as it was written.
pub type Pattern { pub readonly pieces: List<List<Piece>>, pub readonly sizes: List<SizedPattern> }
  // Every size has every line, counted as it was read.
  claim every size in @sizes {
    size.lines.size == @pieces.size and reading.is_counted(size.lines)
  }

pub fn Pattern.new(text: Str) -> Pattern {
  lines = text.split('\n').list()
  heading_line = lines.find_where(line => size_names.parse(line) is not none)
  names: List<Text> = lines.filter_map(line => size_names.parse(line)).first() else ["One size"]

  // Sizes may be named by numbers, which aren't a list to pick from.
  pieces = List.filled_by(lines.size, at => {
    if at == heading_line { [Piece.shared(lines[at])] } else { sizes.split(lines[at], names.size) }
  })

  sized = List.filled_by(names.size, size => {
    heading =
      heading_line.map(line => Heading { line, complaint: size_names.complaint(names, size) })
    SizedPattern { name: names[size], lines: read_size(pieces, size, names.size, heading) }
  })

  Pattern { pieces, sizes: sized }
}

pub fn Pattern.has_problem_at(self, line: Size) -> Bool {
  @sizes.any(size => size.lines[line].has_problem())
}

pub fn Pattern.problem_lines(self) -> List<Size> {
  List.filled_by(@pieces.size, line => Size(line)).filter(line => @has_problem_at(line))
}

fn read_size(pieces: [List<Piece>], size: Size, size_count: Size, heading: Heading?) -> List<Line> {
  reading.read(pieces.map(line => sizes.line_for(line, size, size_count)), heading)
}
