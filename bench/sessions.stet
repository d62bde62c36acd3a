// Makes up recorded terminal sessions, with the mix of content that the command is tuned for.
import random { Rng }

// A capture is made of stretches in no fixed order. `percent` is a kind's share of the bytes.
pub table Kind | percent: Int {
  log          | 25
  build        | 30
  redraw       | 30
  progress     | 3
  blob         | 12
}

const prose = (
  "GET /api/v2/orders 200 in 12ms user=ann café cache miss → retrying connection "
    + "to db-3.internal:5432 warning: unused variable in src/parser/tokens.rs:214 ✓ done "
).repeat(2)

const colours: List<Text> = ["0", "0", "1", "31", "32", "33", "1;32", "1;31", "38;5;208"]

fn between(edit rng: Rng, low: Int, high: Int) -> Int { low + rng.below(high - low + 1) }

fn add_text(edit rng: Rng, low: Int, high: Int, edit out: List<u8>) {
  start = rng.below(prose.size / 2)
  out.extend(prose.bytes[start..start + between(edit rng, low, high)])
}

fn add_colour(edit rng: Rng, edit out: List<u8>) {
  out.extend("\x1bC")
  out.extend(colours[rng.below(colours.size)])
  out.push(0x07)
}

// Adds a line, a cell of the screen, a state of a progress bar or a blob.
fn add_item(edit rng: Rng, kind: Kind, edit out: List<u8>) {
  match kind {
    :log => {
      add_text(edit rng, 19, 139, edit out)
      out.push('\n')
    }
    :build => {
      for _ in 0..between(edit rng, 2, 3) {
        add_colour(edit rng, edit out)
        add_text(edit rng, 4, 40, edit out)
      }

      out.push('\n')
    }
    :redraw => {
      out.extend("\x1bM{between(edit rng, 1, 50)};{between(edit rng, 1, 200)}\x07")
      add_colour(edit rng, edit out)
      add_text(edit rng, 0, 20, edit out)
    }
    :progress => {
      done = rng.below(41)
      out.extend("\r[{"#".repeat(done).pad_end(40)}] {done * 100 / 40}%")
    }
    :blob => {
      // Small blobs are as common as large ones.
      size = between(edit rng, 100, 100_000 >> rng.below(10))
      out.extend("\x1bB{size}:")
      for _ in 0..size { out.push(u8(rng.below(256))) }
    }
  }
}

// Adds a prompt, and then 1 to 50 KB of one kind of output.
pub fn add_stretch(edit rng: Rng, kind: Kind, edit out: List<u8>) {
  out.extend("\x1bTann@build-7: ~/project\x07$ make\r\n")

  // About once in a megabyte, a sequence has lost its terminator.
  if rng.below(40) == 0 { out.extend("\x1bC31") }

  end = out.size + between(edit rng, 1000, 50_000) / (if kind is :blob { 4 } else { 1 })
  while out.size < end { add_item(edit rng, kind, edit out) }
}

pub fn any_kind(edit rng: Rng) -> Kind {
  var point = rng.below(100)
  for kind in Kind.all {
    if point < kind.percent { return kind }
    point -= kind.percent
  }

  panic("the shares add up to 100")
}
