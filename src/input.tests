fn plain_lines_in(text: [u8]) -> List<[u8]> {
  text.split_inclusive('\n').map(line => without_return(line.strip_suffix("\n") else line))
}

test "lines are split as a plain loop would split them" (choices: List<u8>, copies: u8) {
  text = choices.map(choice => "\n\rab"[choice % 4]).repeat(1 + copies % 20)
  expect lines_in(text) == plain_lines_in(text)
}
