// The two ways to say what's wrong with the input.

// What's wrong with one line, from code that doesn't know the line's number.
pub data Mistake { message: Text }

pub fn mistake(message: Str) -> Mistake { Mistake { message } }

// What's wrong, and where. A problem with the file as a whole has no line.
pub data Problem { line: Int?, message: Text }

pub fn on_line<T>(line: Int, work: fn() -> T fails Mistake) -> T {
  work() catch e { fail Problem { line, message: e.message } }
}
