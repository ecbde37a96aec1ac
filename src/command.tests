test "any line is read or refused" (verb: u8, rest: List<u8>) {
  verbs = [
    "", "say", "say ", "join ", "order ", "swing b ", "carry ", "hang ", "from ", "agree ", "try ",
    "try bo ", "try bo swing b ", "adopt ",
  ]
  request = parse(concat([verbs[Int(verb) % verbs.size], rest])) catch _ { return }
  if request is :say(text) { expect not text.bytes.any(byte => byte is '\r' | '\n' | 27) }
}
