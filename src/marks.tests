fn largest() -> Mark {
  most = Int.max_value()
  Mark {
    run: "f".repeat(64),
    until: most,
    place: Place { stamp: most, id: id_of("") },
    began: most,
  }
}

expect largest().encode().size <= 200

test "a mark is one word, which reads back" (until: Stamp, stamp: Stamp, began: Stamp) {
  id: Id? = if each(true, false) { id_of("owls") } else { none }
  mark = Mark { run: "north", until, place: Place { stamp, id }, began }
  expect mark.encode().words().count() == 1 and parse(mark.encode()) == mark
}

test "a mark that's cut short or altered isn't one" {
  word = largest().encode()
  for i in 0..word.size {
    expect parse(word[..i]) is none and parse("{word[..i]}{word[i + 1..]}") is none
    expect word[i] == '1' or parse("{word[..i]}1{word[i + 1..]}") is none
  }
}
