// Runs a row of unequal slides that can wrap around endlessly.

pub module
