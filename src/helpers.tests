import ./record_files { Files, RecordFile }

// Returns files with these names, and with a line for each word of their text.
pub fn files_of(files: [(Str, Str)]) -> Files {
  Map.of(files, file => (copy file.0, RecordFile(lines_of(file.1).into_bytes(), file.0)))
}

pub fn lines_of(words: Str) -> Text { words.words().map(word => "{word}\n").join("") }
