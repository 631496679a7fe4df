// Positions in a page. A page is bytes and not text, since an old one may not be UTF-8.

// The bytes from `start` up to, but not including, `end`.
pub data Span { start: Size, end: Size } where start <= end

// HTML's whitespace. A no-break space shows on the page, so it counts as text.
pub const whitespace = ascii_set(" \t\n\r\u{c}")
