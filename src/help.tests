test "help names everything, and fits 80 columns" {
  words = text().words().map(word => "{word}")
  expect Verb.all.all(verb => words.has(verb.name))
  expect Operation.all.all(operation => words.has(operation.word))
  expect Pattern.all.all(pattern => words.has(pattern.name))
  expect text().lines().all(line => line.size <= 80)
}

test "help explains clips with a covered window's scroll and its repaint" {
  expect text().contains("clip all minus 2,1,2,2\n    blit copy all 0,-1\n    fill exposed 0xff\n")
}
