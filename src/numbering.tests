fn here(number: Number) -> Proposal {
  Proposal { number, is_shown_here: true, is_shown_there: false }
}

fn there(number: Number) -> Proposal {
  Proposal { number, is_shown_here: false, is_shown_there: true }
}

fn both(number: Number) -> Proposal {
  Proposal { number, is_shown_here: true, is_shown_there: true }
}

test "only the numbers that collide change, and fresh ones are above both offices'" {
  expect assign([both(4), here(5), there(5), there(6)], Next { here: 6, there: 7 })
    == Numbering { numbers: [4, 7, 8, 6], next: 9 }
}

test "a number collides even if its mail has left the other office's folder" {
  expect assign([there(5)], Next { here: 9, there: 6 }) == Numbering { numbers: [9], next: 10 }
}

test "with nothing to number, the folder still skips what either office has used" {
  expect assign([], Next { here: 3, there: 8 }) == Numbering { numbers: [], next: 8 }
}

expect assign([here(1)], Next { here: 2, there: mail.max_number }) fails Rejection.full
