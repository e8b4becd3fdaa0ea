// Why a report splits back into the lines that it was joined from.
part of printout

proof fn one_more_line(text: [u8], line: [u8]) {
  require text.size == 0 or text[text.size - 1] == '\n', not line.has('\n')

  spec before = text.parts('\n')
  claim (text + line + ['\n']).parts('\n') == before[..before.size - 1] + [line, []]
}
