// The server starts with any token that has no control character, and no space at either end.
test "LOGIN passes on any token just as it was typed" (words: List<Text>, last: Text) {
  printable = "{words.join(" ")} {last}".char_list().filter(c => not c.is_unsafe_to_print())
  token = Text(printable.map(c => "{c}").join("").trim())
  if token.is_empty() { return }
  expect parse(each("LOGIN {token}", " login \t{token} ")) == :login(token)
}
