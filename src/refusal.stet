// Input that can't be used, such as an argument, a line of a load or an inbox. Nothing has been
// changed.
pub data Refused { reason: Text }
