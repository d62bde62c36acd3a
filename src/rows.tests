fn row_with(content: [u8]) -> Text {
  var out = ""
  Row { offset: 5_000_000_000, size: 1234, line: 1000, column: 7, kind: :title, content }.write(
    edit out
  )
  out
}

fn content_field(content: [u8]) -> Text {
  row_with(content).trim_suffix("\n").split('\t').list()[5]
}

test "a row is six fields, with plain numbers" {
  expect row_with("a b") == "5000000000\t1234\t1000\t7\ttitle\ta b\n"
  expect row_with("") == "5000000000\t1234\t1000\t7\ttitle\t\n"
}

test "backslashes, and bytes that aren't printable ASCII, are escaped" {
  expect content_field([0x00, 0x1f, 0x20, 0x7e, 0x7f, 0x80, 0xaf, 0xff])
    == `\x00\x1f ~\x7f\x80\xaf\xff`
  expect content_field("\t\r\n") == `\x09\x0d\x0a`
  expect content_field(`\x09\...`) == `\\x09\\...`
}

test "200 bytes are shown, counted before escaping" {
  expect content_field("\t".repeat(200)) == `\x09`.repeat(200)
  expect content_field("\t".repeat(each(201, 1000))) == `\x09`.repeat(200) + `\...`
}

test "kinds can come in any order, and be repeated" {
  expect parse_kinds("cut,title,cut") == [:cut, :title]
  expect parse_kinds(each("all", "blob,all", "all,blob,all")) == Kind.all
  for kind in Kind.all { expect parse_kinds(kind.name) == [kind] }
}

test "an unknown or empty word is refused, even beside all" {
  expect parse_kinds("all,Title") fails UnknownKind { word: "Title" }
  expect parse_kinds("title, blob") fails UnknownKind { word: " blob" }
  expect parse_kinds(each("", ",", "all,", ",cut", "blob,,cut")) fails UnknownKind { word: "" }
}
