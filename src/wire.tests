import ./mail { Slot, id_of, max_number }

fn reads_back(line: Line) -> Bool {
  text = line.encode().trim_end()
  text.size <= protocol.max_line_size and parse(text) == line
}

test "an entry reads back as it was written" (number: Number, moves: Count, toggles: [Count; 4]) {
  folder: Folder = each("inbox", "später", "x".repeat(255))
  message = Mail { slot: Slot { folder, number }, moves, toggles }
  expect reads_back(:entry(id_of("owls"), :kept(message)))
}

test "the other lines read back too" {
  id = id_of("owls")
  whole = Heading { run: "north", since: 0, until: 7 }
  lines: List<Line> = [
    :exchange(Hello { run: "north", nonce: "one" }),
    :challenge(Hello { run: "south", nonce: "two" }),
    :mac(List.filled(32, u8(0xab))),
    :error("stale"),
    :heading(whole),
    :heading(Heading { ..whole, since: 2, receiver: "south", merged: 5 }),
    :floor(1_000_000_000_000),
    :folder("inbox", max_number),
    :removal("x".repeat(255), "n".repeat(64), max_number),
    :entry(id, :deleted),
    :want(id),
    :body(0),
    :gone,
    :renumber(Step { side: :answerer, id, folder: "inbox", from: 2, to: 4 }),
    :more,
    :end,
  ]
  for line in lines { expect reads_back(line) }
}

expect parse("FLOOR 0") is none
expect parse("FOLDER inbox 0") is none
expect parse("FOLDER inbox 1000000000000001") is none
expect parse("REMOVAL inbox north -1") is none
expect parse("BATCH north -1 7") is none
expect parse("DELETED owls") is none
expect parse("BODY 26214401") is none
