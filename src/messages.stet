import system

// Prints one line on standard error, with any control characters escaped.
pub fn complain(message: Str) { Log.line("faultmail: {system.unquoted_line(message)}") }
