// Editing lines at a caret, which works in the same way in the names and in the small print.

// The caret is before character number `at` of a line, or at its end. In the names, each act is one
// line, however many it takes on the poster.
pub data Caret { line: Size, at: Size }
