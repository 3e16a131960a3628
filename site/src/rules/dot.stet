// A dot is a very short line, which can be an eye on the ice but can't stand by itself.
import ./line { Line, length_of }
import ./plane { Point }

pub const shortest_stroke = 14.0

pub fn is_dot(line: [Point]) -> Bool { length_of(line) < shortest_stroke }

pub fn dots_of(lines: [Line]) -> List<Line> { lines.filter(line => is_dot(line)) }
pub fn without_dots(lines: [Line]) -> List<Line> { lines.filter(line => not is_dot(line)) }
