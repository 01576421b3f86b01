import system

fn token(text: system.Setting) -> PeerToken { PeerToken(settings.Secret.of(text)) }

fn meeting_of(words: [Text]) -> Meeting {
  Meeting {
    caller: Hello { run: words[0], nonce: words[1] },
    answerer: Hello { run: words[2], nonce: words[3] },
  }
}

test "a proof only passes whole, and for its own token, side and meeting" {
  (ours, words) = (token("a-token-for-the-offices"), List.filled_by(4, i => Text("word-{i}")))
  (side, other_side) = each((Side.caller, Side.answerer), (Side.answerer, Side.caller))
  meeting = meeting_of(words)
  given = ours.proof_for(side, meeting)
  expect ours.accepts(side, meeting, given)

  expect not token("a-token-for-another-paper").accepts(side, meeting, given)
  expect not ours.accepts(other_side, meeting, given)
  for size in 0..given.size { expect not ours.accepts(side, meeting, given[..size]) }
  for changed in 0..words.size {
    var others = copy words
    others[changed] = "another"
    expect not ours.accepts(side, meeting_of(others), given)
  }
}

test "an office's proof doesn't pass at that same office" {
  (ours, side) = (token("a-token-for-the-offices"), each(Side.all))
  meeting = meeting_of(["north", "one", "north", "two"])
  expect not ours.accepts(side, meeting, ours.proof_for(side, meeting))
}
