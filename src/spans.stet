// The bytes from `start` up to `end`.
pub data Span { start: Size, end: Size } where start <= end
