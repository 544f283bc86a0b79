// The two ways to write a message, and to sum a range for one.

// Offices upgrade at different times, so an earlier release is answered in its own layout, which
// has only the winner of each record.
pub table Layout | magic: Str {
  earlier        | "RT1"
  current        | "RT2"
}
