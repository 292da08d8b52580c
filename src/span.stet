// The bytes `start..end` of a line or a path, such as a name or a run of hex digits.
pub data Span { start: Size, end: Size }
