test "a character beyond ASCII is escaped only if it could control the terminal" {
  expect escaped("£\t用") == "£\t用"
  expect escaped("\u{9b}\u{2028}\u{202e}") == `\xc2\x9b\xe2\x80\xa8\xe2\x80\xae`
}
