// Why a size depends on nothing but the names and its own lines.
part of pattern

spec fn is_pattern_of(pattern: Pattern, lines: [Str]) -> Bool {
  naming_in(lines) returns _
    and if naming_in(lines) returns naming {
      pattern.pieces.size == lines.size
        and pattern.sizes.size == naming.names.size
        and (every at, line in lines {
          naming.split(line, at) returns _ and pattern.pieces[at] == naming.split(line, at)
        })
        and every size, sized in pattern.sizes {
          naming.read_size(pattern.pieces, size) returns _
            and sized == naming.read_size(pattern.pieces, size)
        }
    }
}

proof fn size_reads_own_lines(naming: Naming, a: [List<Piece>], b: [List<Piece>], size: Size) {
  spec count = naming.names.size

  require naming.read_size(a, size) returns _ and naming.read_size(b, size) returns _
  require a.size == b.size
  require every at in 0..a.size {
    sizes.line_for(a[at], size, count) == sizes.line_for(b[at], size, count)
  }

  claim naming.read_size(a, size) == naming.read_size(b, size)
}

proof fn size_gets_line(pattern: Pattern, lines: [Str], size: Size, line: Size) {
  require is_pattern_of(pattern, lines) and size < pattern.sizes.size and line < lines.size
  claim sizes.line_for(pattern.pieces[line], size, pattern.sizes.size) returns _

  // Reading the size picked its numbers from every line. Without these steps, the search is long.
  naming = naming_in(lines)
  prove naming.read_size(pattern.pieces, size) returns _
  prove pattern.sizes.size == naming.names.size
  prove sizes.line_for(pattern.pieces[line], size, naming.names.size) returns _
}

proof fn line_is_split(pattern: Pattern, lines: [Str], line: Size) {
  require is_pattern_of(pattern, lines) and line < lines.size and naming_in(lines).line != line
  claim sizes.split(lines[line], pattern.sizes.size) returns _
  claim identical(pattern.pieces[line], sizes.split(lines[line], pattern.sizes.size))
}
