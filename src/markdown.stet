// Reads Markdown's fenced blocks, backtick spans and link labels.
import ./spans { Span, is_blank, whitespace }

const line_breaks = ascii_set("\n\r")
const margin = ascii_set(" \t>")  // That takes in a block quote's marks.
const digits = ascii_set("0123456789")

// A fence has the character that it repeats, how many times, and whether it follows a > mark.
pub type Opening = fence(mark: u8, count: Size, is_quoted: Bool) | span(size: Size)

// Returns each place where code would begin, unless it's inside some earlier code. Finding them all
// in one pass keeps a paragraph from being searched again for each run that has no partner.
pub fn openings(page: [u8]) -> Map<Size, Opening> {
  var found = Map<Size, Opening>(), latest_runs = Map<Size, Size>()
  var at = first_line_start(page)
  while at < page.size {
    line = first_line(page[at..])
    prefix = line[..prefix_size(line)]
    if opening_fence(line[prefix.size..], is_quoted: prefix.has('>')) is some(fence) {
      found[at + prefix.size] = fence
      latest_runs = Map()
    } else if is_blank(line) {
      latest_runs = Map()
    } else {
      var end = at
      while page[end..at + line.size].find('`') is some(distance) {
        start = end + distance
        end = page.skip(start, "`")
        if latest_runs.get(end - start) is some(earlier) { found[earlier] = :span(end - earlier) }
        latest_runs[end - start] = start
      }
    }

    at += line.size
  }

  found
}

// Returns the size of the code that begins here, at the start of `rest`.
pub fn Opening.code_size(self, rest: [u8]) -> Size {
  match self {
    :span(size) => size
    :fence(mark, count, is_quoted) => fenced_size(rest, mark, count, is_quoted)
  }
}

// Returns where each fence begins, in order.
pub fn fence_starts(page: [u8]) -> List<Size> {
  claim result.is_sorted()
  claim every position: Size { result.has(position) == is_fence_at(page, position) }

  openings(page)
    .filter_map((start, opening) => if opening is :fence(_, _, _) { some(start) } else { none })
    .sorted()
}

pub spec fn is_fence_at(page: [u8], position: Size) -> Bool {
  openings(page).get(position) is some(:fence(_, _, _))
}

// Returns the size of the spaces, tabs, > marks and list markers that begin the line.
fn prefix_size(line: [u8]) -> Size {
  var at = line.skip(0, margin)
  while list_marker_size(line[at..]) is some(size) { at = line.skip(at + size, margin) }
  at
}

// A marker includes the space or tab after it.
fn list_marker_size(rest: [u8]) -> Size? {
  if rest is ['-' | '+' | '*', ' ' | '\t', ..] { return 2 }
  end = rest.skip(0, digits)
  if end > 0 and rest[end..] is ['.' | ')', ' ' | '\t', ..] { end + 2 } else { none }
}

fn opening_fence(text: [u8], is_quoted: Bool) -> Opening? {
  mark = try text.first()
  if mark is not '`' | '~' { return none }
  count = text.find_where(byte => byte != mark) else text.size
  if count >= 3 and not text[count..].has('`') { :fence(mark, count, is_quoted) } else { none }
}

fn fenced_size(rest: [u8], mark: u8, count: Size, is_quoted: Bool) -> Size {
  var at = first_line(rest).size
  while at < rest.size {
    line = first_line(rest[at..])
    at += line.size
    unquoted = if is_quoted { line.trim_start_chars(margin) } else { line }
    text = unquoted.trim_chars(whitespace)
    if text.size >= count and text.all(byte => byte == mark) { break }
  }

  at
}

// Says whether `brackets` is the [map] in a line such as "[map]: /campus".
pub fn defines_link(page: [u8], brackets: Span) -> Bool {
  if not page[brackets.end..].starts_with(":") { return false }
  before = page[first_line_start(page)..brackets.start]
  before.trim_end_chars(margin) is [] | [.., '\n' | '\r']
}

// Labels are compared by their words, in any case.
pub fn label_key(page: [u8], brackets: Span) -> List<u8> {
  page[brackets.start + 1..brackets.end - 1].words().list().join(" ").lower_ascii()
}

// A byte-order mark is no part of the first line.
fn first_line_start(page: [u8]) -> Size {
  if page is [0xef, 0xbb, 0xbf, ..] { 3 } else { 0 }
}

// The line includes its ending, which is LF, CR LF or CR.
fn first_line(rest: [u8]) -> [u8] {
  end = rest.find_in(line_breaks) else return rest
  rest[..end + if rest[end..].starts_with("\r\n") { 2 } else { 1 }]
}
