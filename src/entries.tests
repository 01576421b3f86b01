import ./mail { Folder, Number }

fn kept(folder: Folder, number: Number, moves: Count, toggles: [Count; 4] = [0; 4]) -> Entry {
  :kept(Mail { slot: Slot { folder, number }, moves, toggles })
}

test "a move at one office and a flag at the other both count" {
  expect merge(kept("yes", 1, 1), kept("inbox", 9, 0, [1, 0, 0, 0]))
    == kept("yes", 1, 1, [1, 0, 0, 0])
}

test "clearing a flag counts as much as setting one" {
  expect merge(kept("inbox", 1, 0, [2, 0, 0, 0]), kept("inbox", 1, 0, [1, 1, 0, 0]))
    == kept("inbox", 1, 0, [2, 1, 0, 0])
}

expect merge(kept("no", 7, 1), kept("yes", 1, 1)) == kept("yes", 1, 1)
expect merge(kept("no", 7, 2), kept("yes", 1, 1)) == kept("no", 7, 2)
expect merge(kept("inbox", 7, 0), kept("inbox", 5, 0)) == kept("inbox", 7, 0)
expect merge(kept("yes", 1, 3), :deleted) == :deleted
