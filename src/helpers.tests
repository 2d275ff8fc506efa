import ./record_files { Files, RecordFile }

// Returns files with these names, and with a line for each word of their text.
pub fn files_of(files: [(Str, Str)]) -> Files {
  Map.of(files, file => (copy file.0, RecordFile(lines_of(file.1).into_bytes(), file.0)))
}

pub fn lines_of(words: Str) -> Text { words.words().map(word => "{word}\n").join("") }

// Returns a steps file with one step for each of these lists of changes.
pub fn steps_text(changes: [Str]) -> Text {
  var steps = List<Text>()
  for index, list in changes {
    steps.push("\{\"version\":{index + 2},\"about\":\"step {index + 2}\",\"changes\":[{list}]}")
  }

  "\{\"steps\":[{steps.join(",")}]}"
}

// Gives one step of such a file these `keys`.
pub fn with_keys(steps: Str, version: Int, keys: Str) -> Text {
  start = "\"version\":{version},"
  steps.replace(start, "{start}\"keys\":{keys},")
}
