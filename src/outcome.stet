// What came of reading a capture, whether for its text or its list, and on one core or several.
import io
import ./stripper { Stripper }

// A read that fails ends the capture there. So its failure isn't passed up, but comes with the
// Stripper that has read the bytes before it, and has their damage to report.
pub data Outcome { stripper: Stripper, read_failure: io.Error? = none }
