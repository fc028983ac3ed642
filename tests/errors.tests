import swarm { LayoutError, ReportError, ResumeError }

test "errors say what was wrong" {
  expect "{LayoutError.bad_file_size(-1)}" == "a file can't have -1 bytes"
  expect "{LayoutError.bad_piece_size(0)}" == "a piece can't have 0 bytes"
  expect "{LayoutError.bad_block_size(0)}" == "a block can't have 0 bytes"
  expect "{ReportError.no_such_piece(9)}" == "the file has no piece 9"
  expect "{ReportError.not_ready_to_check(2)}" == "piece 2 isn't waiting for a check"
  expect "{ReportError.wrong_size(2)}" == "the bytes given for piece 2 aren't of that piece's size"
  expect "{ResumeError.damaged}" == "the resume record is damaged"
  expect "{ResumeError.other_file}".contains("another file")
}
