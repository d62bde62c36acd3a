// The command line. The comments on `Options` are the text of `--help`.
import cli
import system
import ./rows { Kind }

// Strips control sequences from a terminal capture, and prints the text.
pub data Options {
  file: cli.FileOrDash?,  // the capture, or standard input if there's none
  counts: Bool,           // report how many sequences of each class were removed
  drop_nul: Bool,         // leave NUL padding out of the text

  // list the removed pieces of these kinds, in place of the text. Join any of
  // cursor, colour, title, blob, other, broken, cut and all with commas
  list: List<Text>,
}
  where not drop_nul or list.is_empty(),
    "--drop-nul can't be used with --list, which prints no text"

pub Options is cli.Cli {
  file as "FILE", counts as "-c --counts", drop_nul as "--drop-nul", list as "--list KINDS"
}

// Returns none if the text is wanted.
pub fn kinds_to_list(options: Options) -> List<Kind>? {
  claim if succeeds { (result is none) == options.list.is_empty() }
  claim if succeeds and result is some(kinds) { rows.parse_kinds returned kinds }
  claim fails == (rows.parse_kinds failed _)

  if options.list.is_empty() { return none }
  rows.parse_kinds(options.list.join(",")) catch e {
    allowed = system.unquoted_line(Kind.all.map(kind => kind.name).join(", "))
    fail cli.invalid("seqstrip", "--list takes {allowed} or all, and not {quoted_line(e.word)}")
  }
}
