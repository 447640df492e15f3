fn notes_in_a_round(open: [Stage]) -> Int {
  List.filled_by(melody.size, step => notes_at(step, open)).sum(notes => Int(notes.size))
}

test "the music thins with each stage that closes, down to the melody and then silence" {
  counts = List.filled_by(6, open => notes_in_a_round(Stage.all[..open]))
  expect counts[0] == 0 and counts[1] == melody.count(pitch => pitch != rest)
  for open in 1..=5 { expect counts[open] > counts[open - 1] }
}

expect Note { pitch: 9, seconds: 1.0, loudness: 1.0 }.frequency().is_near(440.0, 0.1)
