// The rows that `--list` prints, one for each piece that's removed.
import ./machine { Class }

pub type Kind = cursor | colour | title | blob | other | broken | cut

pub table kind_of(class: Class) -> Kind {
  :cursor => :cursor
  :colour => :colour
  :title  => :title
  :blob   => :blob
  :other  => :other
}

pub data UnknownKind { word: Text }

spec fn chooses(word: [u8], kind: Kind) -> Bool { word == "all" or word == name_of(kind) }

// Reads a list such as "title,broken".
pub fn parse_kinds(words: Str) -> List<Kind> {
  spec parts = words.parts(',')
  claim succeeds == every part in parts { Kind.all.any(kind => chooses(part, kind)) }
  claim if succeeds {
    every kind: Kind { result.has(kind) == parts.any(part => chooses(part, kind)) }
  }

  var kinds = List<Kind>()
  for word in words.split(',') {
    if word == "all" {
      kinds = Kind.all
    } else {
      kinds.push_unique(Kind.from_name(word) else fail UnknownKind { word })
    }
  }

  kinds
}

// A row shows this many bytes of a piece's content.
pub const max_shown = 200

// `content` needn't be whole. One byte more than is shown is enough to tell that it goes on.
pub data Row { offset: Size, size: Size, line: Int, column: Int, kind: Kind, content: [u8] }

// A row as README.md gives it. Bytes and limits are spelled out, and none of the code is used.
pub spec fn spelled(
  offset: Int,
  size: Int,
  line: Int,
  column: Int,
  kind: Kind,
  content: [u8],
) -> [u8] {
  opaque
  field(offset)
    + field(size)
    + field(line)
    + field(column)
    + name_of(kind)
    + "\t"
    + shown(content)
    + "\n"
}

spec fn field(number: Int) -> [u8] { signed_decimal(number) + "\t" }

spec fn name_of(kind: Kind) -> [u8] {
  match kind {
    :cursor => "cursor"
    :colour => "colour"
    :title => "title"
    :blob => "blob"
    :other => "other"
    :broken => "broken"
    :cut => "cut"
  }
}

spec fn shown(content: [u8]) -> [u8] {
  if content.size <= 200 { escaped(content) } else { escaped(content[..200]) + `\...` }
}

spec fn escaped(bytes: [u8]) -> [u8] {
  last = bytes.last() else return []
  digits = "0123456789abcdef".bytes
  escaped(bytes[..bytes.size - 1]) + match last {
    0x5c => [0x5c, 0x5c]
    0x20..=0x7e => [last]
    else => [0x5c, 'x', digits[last / 16], digits[last % 16]]
  }
}

spec fn is_printable(bytes: [u8]) -> Bool {
  every byte in bytes { 0x20 <= byte <= 0x7e }
}

// Whatever the content, a row is one line of six fields, and no field has a control byte.
pub proof fn cannot_be_forged(
  offset: Int,
  size: Int,
  line: Int,
  column: Int,
  kind: Kind,
  content: [u8],
) {
  spec row = spelled(offset, size, line, column, kind, content)
  claim row.last() == '\n' and tabs_in(row) == 5
  claim every byte in row[..row.size - 1] { byte == '\t' or 0x20 <= byte <= 0x7e }

  prove is_printable(escaped(content[..min(200, content.size)]))
  prove tabs_in(shown(content)) == 0 and tabs_in(name_of(kind)) == 0
  field_is_plain(offset)
  field_is_plain(size)
  field_is_plain(line)
  field_is_plain(column)
  spec numbers = field(offset) + field(size) + field(line) + field(column)
  prove tabs_in(numbers + name_of(kind) + "\t") == 5
  prove tabs_in(numbers + name_of(kind) + "\t" + shown(content) + "\n") == 5
}

spec fn tabs_in(bytes: [u8]) -> Int { bytes.count(byte => byte == '\t') }

proof fn field_is_plain(number: Int) {
  claim is_printable(signed_decimal(number)) and tabs_in(field(number)) == 1
}

pub fn Row.write(self, edit out: Text) {
  claim out == old out + spelled(@offset, @size, @line, @column, @kind, @content)

  out.add("{@offset}\t{@size}\t{@line}\t{@column}\t{@kind.name}\t")
  escape(@content.first_items(max_shown), edit out)
  if @content.size > max_shown { out.add(`\...`) }
  out.push('\n')
}

fn escape(bytes: [u8], edit out: Text) {
  claim out == old out + escaped(bytes)

  for byte in bytes {
    if byte == '\\' {
      out.add(`\\`)
    } else if ' ' <= byte <= '~' {
      out.push(byte)
    } else {
      out.add(`\x`)
      out.push(hex_digit(byte / 16))
      out.push(hex_digit(byte % 16))
    }
  }
}

fn hex_digit(value: u8) -> Ascii {
  require value < 16

  if value < 10 { '0' + value } else { 'a' + (value - 10) }
}
