// What can go wrong with a script, in words for the person who runs it.

// Code that doesn't know which line it's working on fails with this.
pub data Problem { message: Text }

pub fn problem(take message: Text) -> Problem { Problem { message } }

pub data ScriptError { line: Int, message: Text }
