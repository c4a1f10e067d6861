// What's wrong with a budget that's refused.

// `line` is none if no single line is at fault.
pub data Mistake { line: Int?, message: Text }

// A mistake whose line isn't known yet.
pub data BadLine { message: Text }

pub fn BadLine.on_line(self, line: Int) -> Mistake { Mistake { line, message: @message } }
