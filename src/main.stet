// seqstrip [--counts] [--drop-nul | --list KINDS] [FILE]
//
// Copies a terminal capture to standard output, without its control sequences, or lists those.
must only panic explicitly

import cli
import ./capture_file { CaptureFile }
import ./conclusion { conclude }
import ./fault { Fault }
import ./list_output { print_whole_list }
import ./options { Options, kinds_to_list }
import ./own_output
import ./rows { Kind }
import ./text_output { print_whole_text }

// Prints the capture's text, or its list if there are kinds. Returns the exit code.
fn run(options: Options, kinds: List<Kind>?) -> u8 {
  // It opens the capture once, and prints that.
  claim never uses Stdout except [print_whole_text, print_whole_list]
  claim capture_file.open.calls.size == 1
  claim before capture_file.open(path) { identical(path, options.file?.path()) }
  claim print_whole_text.calls.size == Int(capture_file.open returned _ and kinds is none)
  claim print_whole_list.calls.size == Int(capture_file.open returned _ and kinds is not none)
  claim before print_whole_text(opened, drops_nul) {
    was_opened(opened) and drops_nul == options.drop_nul
  }

  claim before print_whole_list(opened, chosen) {
    was_opened(opened) and kinds is some(given) and chosen == given
  }

  // The report and the exit code are those of the capture that was printed.
  claim never uses Stderr except [conclude]
  claim conclude.calls.size == Int(print_whole_text returned _ or print_whole_list returned _)
  claim before conclude(outcome, opened, with_counts) {
    (print_whole_text returned outcome or print_whole_list returned outcome)
      and was_opened(opened)
      and with_counts == options.counts
  }

  claim succeeds == (conclude returned _ or capture_file.open failed _)
  claim every conclude(_, _, _) returned code { succeeds and result == code }
  claim if capture_file.open failed _ { succeeds and result == 2 }

  opened = capture_file.open(options.file?.path()) catch e {
    return conclusion.after_fault(Fault { read_failure: e })
  }

  outcome = if kinds is some(wanted) {
    print_whole_list(opened, wanted)
  } else {
    print_whole_text(opened, options.drop_nul)
  }

  conclude(outcome, opened, options.counts)
}

spec fn was_opened(opened: CaptureFile?) -> Bool {
  any capture_file.open(_) returned found { identical(found, opened) }
}

fn main() -> u8 {
  // It strips the capture once, unless the command line stops it or the capture is the output.
  claim never uses Stdout except [run, cli.read, cli.report]
  claim run.calls.size <= 1
  claim run called
    or cli.read<Options> failed _
    or kinds_to_list failed _
    or (own_output.refuses returned true and result == 2)
  claim before run(options, kinds) {
    (any cli.read<Options>(_, _, _, _, _) returned given { identical(given, options) })
      and any kinds_to_list(asked) returned found { identical(asked, options) and found == kinds }
  }

  // It only does so once it has found that neither stream goes into the capture.
  claim before run(options, _) {
    any own_output.refuses(path) returned false { identical(path, options.file?.path()) }
  }

  claim every run(_, _) returned code { result == code }
  claim every run(_, _) failed failure {
    result == if failure.error.reason is :closed { 141 } else { 3 }
  }

  options = cli.read<Options>("seqstrip") catch e { return cli.report(e) }
  kinds = kinds_to_list(options) catch e { return cli.report(e) }

  if own_output.refuses(options.file?.path()) { return conclusion.bad_capture }

  run(options, kinds) catch failure { conclusion.after_write_failure(failure) }
}
