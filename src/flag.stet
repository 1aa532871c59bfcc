// What's wrong with a pattern, and where.
import ./line { Line }

// `row` counts from 1. It's none if the trouble isn't with a row, and `line` if it has no line.
pub data Flag { row: Int?, line: Line?, message: Text }
