// The rows that `--list` prints, one for each piece that's removed.
import ./machine { Class }

pub type Kind = cursor | colour | title | blob | other | broken | cut

pub table kind_of(class: Class) -> Kind {
  :cursor => :cursor
  :colour => :colour
  :title  => :title
  :blob   => :blob
  :other  => :other
}

pub data UnknownKind { word: Text }

// Reads a list such as "title,broken".
pub fn parse_kinds(words: Str) -> List<Kind> {
  var kinds = List<Kind>()
  for word in words.split(',') {
    if word == "all" {
      kinds = Kind.all
    } else {
      kinds.push_unique(Kind.from_name(word) else fail UnknownKind { word })
    }
  }

  kinds
}

// A row shows this many bytes of a piece's content.
pub const max_shown = 200

// `content` needn't be whole. One byte more than is shown is enough to tell that it goes on.
pub data Row { offset: Size, size: Size, line: Int, column: Int, kind: Kind, content: [u8] }

pub fn Row.write(self, edit out: Text) {
  out.add("{@offset}\t{@size}\t{@line}\t{@column}\t{@kind.name}\t")
  escape(@content.first_items(max_shown), edit out)
  if @content.size > max_shown { out.add(`\...`) }
  out.push('\n')
}

fn escape(bytes: [u8], edit out: Text) {
  for byte in bytes {
    if byte == '\\' {
      out.add(`\\`)
    } else if ' ' <= byte <= '~' {
      out.push(byte)
    } else {
      out.add(`\x`)
      out.push(hex_digit(byte / 16))
      out.push(hex_digit(byte % 16))
    }
  }
}

fn hex_digit(value: u8) -> Ascii {
  require value < 16

  if value < 10 { '0' + value } else { 'a' + (value - 10) }
}
