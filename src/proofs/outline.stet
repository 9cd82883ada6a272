// Why an outline has the script's own lines, in order.
part of outline

// The lines that are left to parse are the source's, in its order, and come after line `start`.
spec fn are_lines_of(source: [Str], lines: [Line], start: Int) -> Bool {
  every at, line in lines {
    is_line_of(source, line.number, line.text)
      and line.number > if at == 0 { start } else { lines[at - 1].number }
  }
}
