// What's wrong with a line of SQL or CSV.

pub data Problem { line: Int, message: Text }

// A problem that makes a whole file unusable.
pub data BrokenFile { file: Text, problem: Problem }
