// Lets a test write a program on one line, with semicolons between its records.

pub fn source_of(records: Str) -> Text { records.replace(";", "\n") }

// The body begins on line 2. It may end main early, and go on with other functions.
pub fn main_with(body: Str) -> Text { source_of("func main;{body};end") }
