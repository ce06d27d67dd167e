// Puzzles, and the series that they're queued in.

pub data Series {}
