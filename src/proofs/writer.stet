// Why a line that's added to a file reads back, and leaves the earlier ones as they were.
part of writer

// The first byte is printable, so it isn't the start of a byte-order mark.
spec fn ends_its_lines(file: [u8]) -> Bool {
  file.size == 0 or (file[0] <= '~' and file[file.size - 1] == '\n')
}

proof fn line_is_added(file: [u8], line: [u8]) {
  require ends_its_lines(file), layout.is_trim(line)

  spec longer = file + line + ['\n']
  claim ends_its_lines(longer)
  claim layout.entries_in(longer) == layout.entries_in(file) + [layout.entry_in(line)]

  has_no_mark(file)
  one_line(line)
  if file.size > 0 {
    head = file[..file.size - 1]
    lines_join(head, [])
    lines_join(head, line + ['\n'])
  }
}

spec fn lines_of_text(text: [u8]) -> List<List<u8>> { layout.written_lines(text.parts('\n')) }

proof fn has_no_mark(file: [u8]) {
  require ends_its_lines(file)
  claim layout.lines_in(file) == lines_of_text(file)
}

proof fn lines_join(head: [u8], tail: [u8]) {
  claim lines_of_text(head + ['\n'] + tail) == lines_of_text(head) + lines_of_text(tail)

  parts_join(head, '\n', tail)
}

proof fn one_line(line: [u8]) {
  require layout.is_trim(line)
  claim lines_of_text([]).size == 0 and lines_of_text(line + ['\n']) == [line]

  parts_one(line, '\n')
  prove lines_of_text(line) == [line]
  lines_join(line, [])
}
