fn laid_out(words: [u8]) -> List<u8> {
  var page = Page.new()
  for word in words.words() { page.add(word) }
  page.finish()
}

test "the page has every word in order, and then Amen" (words: List<u8>) {
  expect laid_out(words).words().list() == concat([words, " Amen."]).words().list()
}

test "a line has up to 72 characters, unless one word is longer" {
  (full, long) = ("é".repeat(70) + " O", "x".repeat(80))
  expect laid_out("{full} ye {long} of") == "{full}\nye\n{long}\nof\n\nAmen.\n".bytes
}

test "a long paragraph ends with its sentence" {
  text = laid_out("Lo. {"woe ".repeat(70)}indeed. Lo.")
  expect text.split_bytes("\n\n").map(paragraph => paragraph.words().count()) == [72, 1, 1]
}

test "marks take room on the line" {
  var page = Page.new()
  page.add("x".repeat(68), Marks { opens: true })
  page.add("ye", Marks { closes: true })
  expect page.finish() == "«{"x".repeat(68)}\nye»\n\nAmen.\n".bytes
}
