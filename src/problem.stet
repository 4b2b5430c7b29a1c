// What's wrong with a line of SQL or CSV.

pub data Problem { line: Int, message: Text }

// A problem that makes a whole file unusable, unless it's a broken key in a lenient run.
pub data BrokenFile { file: Text, problem: Problem }

pub fn BrokenFile.describe(self) -> Text { "{@file}:{@problem.line}: {@problem.message}" }
