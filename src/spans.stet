// Positions in a page. A page is bytes and not text, since an old one may not be UTF-8.

// The bytes from `start` up to, but not including, `end`.
pub data Span { start: Size, end: Size } where start <= end

pub spec fn are_apart(one: Span, other: Span) -> Bool {
  one.end <= other.start or other.end <= one.start
}

pub spec fn are_ascending(all: [Span]) -> Bool {
  every j in 0..all.size {
    every i in 0..j { all[i].end <= all[j].start }
  }
}

// HTML's whitespace. A no-break space shows on the page, so it counts as text.
pub const whitespace = ascii_set(" \t\n\r\u{c}")

pub spec fn only_whitespace(bytes: [u8]) -> Bool {
  every byte in bytes { byte is ' ' | '\t' | '\n' | '\r' | 12 }
}

pub fn is_blank(bytes: [u8]) -> Bool {
  claim result == only_whitespace(bytes)

  bytes.all(byte => whitespace.has(byte))
}
