import system

// Prints a line on standard error, with any control characters escaped.
pub fn warn(message: Str) { Log.line("shipmirror: {system.unquoted_line(message)}") }
