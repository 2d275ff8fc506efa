import ./helpers { files_of }

fn file_of(text: [u8]) -> Files { Map.of_pairs([("a", RecordFile(copy text, "a"))]) }

fn marked(text: [u8]) -> Text {
  var files = file_of(text), sieve = Sieve()
  sieve.rewrite(edit files, "a", (record, _) => {
    edits.Edit.add("z", :other("0")).apply(edit record)
    if record.has("gone") { :remove } else { :keep }
  })

  files["a"].contents.utf8_lossy()
}

test "each record is rewritten, whatever its line ending" {
  expect marked("\u{feff}\{}\r\n\r\n\{\"gone\":1}\n\{\"a\": 1}")
    == "\{\"z\":0}\n\n\{\"a\":1,\"z\":0}\n"
  expect marked("") == ""
}

test "a line that doesn't fit is named" {
  expect marked("\{}\n\n\{\"z\":1}\n") fails BadRecord { at: LineId { file: "a", line: 3 }, .. }
  expect marked("\{}\n\{\"torn\":") fails BadRecord { at: LineId { file: "a", line: 2 }, .. }
  expect marked(concat([`{"a":"`, [0xff], `"}`])) fails BadRecord {
    at: LineId { file: "a", line: 1 },
    ..,
  }
}

test "spacing and the order of fields make no difference" {
  (ours, theirs) = (file_of(`{"a":1,"b":"é"}`), file_of("\n" + `{"b": "\u00e9", "a": 1}` + "\r\n"))
  expect first_difference(ours, theirs) is none and ours["a"].digest() == theirs["a"].digest()
}

test "a value, a record, their order or a file makes a difference" {
  ours = files_of([("a", `{"n":1} {"n":2}`)])
  (text, line): (Str, Int?) = each(
    (`{"n":1} {"n":"2"}`, some(2)),
    (`{"n":1} {"n":2,"m":null}`, some(2)),
    (`{"n":1} {"n":2`, some(2)),
    (`{"n":1}`, some(2)),
    (`{"n":2} {"n":1}`, some(1)),
    (`{"n":1} {"n":2} {}`, none),
  )
  theirs = files_of([("a", text)])
  expected: Difference = match line {
    some(number) => :line(LineId { file: "a", line: number })
    none => :file("a")
  }

  expect first_difference(ours, theirs) == expected
  expect ours["a"].digest() != theirs["a"].digest()
  expect first_difference(file_of(""), Files()) == Difference.file("a")
  expect first_difference(Files(), file_of("")) == Difference.file("a")
}

// Each row is one value, in two spellings. A careless comparison would confuse it with a neighbor.
table Near   | plain: Str         | other: Str {
  one        | "1"                | "1.0"
  quoted     | `"1"`              | `"\u0031"`
  large      | "9007199254740992" | "9.007199254740992e15"
  larger     | "9007199254740993" | "9007199254740993.0"
  null       | "null"             | " null "
  empty      | `""`               | ` ""`
  lower      | `"a b"`            | `"a\u0020b"`
  upper      | `"A b"`            | `"\u0041 b"`
  tight      | `"ab"`             | `"a\u0062"`
  composed   | `"é"`              | `"\u00e9"`
  decomposed | `"e\u0301"`        | `"\u0065\u0301"`
  half       | `"\ud83d"`         | `"\uD83D"`
  replaced   | `"\ufffd"`         | `"\uFFFD"`
  rising     | "[1,2]"            | "[ 1, 2 ]"
  falling    | "[2,1]"            | "[2.0,1]"
  nested     | `{"p":1,"q":2}`    | `{"q":2,"p":1}`
  crossed    | `{"p":2,"q":1}`    | `{"q":1,"p":2}`
}

// A record is its fields m and n, and a file is its records.
type Pair = (Near?, Near?)
type Pairs = List<Pair> where it.size <= 4

fn spelled(pairs: [Pair], is_plain: Bool) -> Files {
  lines = pairs.map(((m, n)) => {
    fields = [("m", m), ("n", n)].filter_map(((name, value)) => {
      value.map(it => "\"{name}\":{if is_plain { it.plain } else { it.other }}")
    })

    if is_plain { "\{{fields.join(",")}}" } else { " \n\{ {fields.reversed().join(" , ")} }\r\n" }
  })

  file_of(lines.join("\n"))
}

// Both ways of comparing files have to give the answer that comparing their values does.
fn expect_exact_comparison(ours: [Pair], theirs: [Pair]) {
  expected = spelled(ours, true)
  for is_plain in [true, false] {
    actual = spelled(theirs, is_plain)
    expect (first_difference(expected, actual) is none) == (ours == theirs)
    expect (first_difference(actual, expected) is none) == (ours == theirs)
    expect (expected["a"].digest() == actual["a"].digest()) == (ours == theirs)
  }
}

test "two values are only the same if they differ in nothing but their spelling" {
  run_as_written()
  values = Near.all.map(value => some(value)) + [none]
  for ours in values {
    for theirs in values { expect_exact_comparison([(:one, ours)], [(:one, theirs)]) }
  }
}

test "a record that's changed, moved, repeated or lost anywhere makes a difference" (
  ours: Pairs,
  other: Pair,
) {
  expect_exact_comparison(ours, ours)
  expect_exact_comparison(ours, ours + [other])
  for at, pair in ours {
    (before, after) = (copy ours[..at], copy ours[at + 1..])
    for middle in [List<Pair>(), [other], [pair, pair], [(pair.1, pair.0)]] {
      expect_exact_comparison(ours, before + middle + after)
    }

    expect_exact_comparison(ours, before + after + [pair])
  }
}

test "a digest tells where each damaged line ends" {
  expect file_of("ab\nc")["a"].digest() != file_of("a\nbc")["a"].digest()
}
