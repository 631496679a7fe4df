// Reads Markdown's fenced blocks and backtick spans.
import ./spans { is_blank, whitespace }

const line_breaks = ascii_set("\n\r")
const indent = ascii_set(" \t")

// A fence has the character that it repeats, and how many times.
pub type Opening = fence(mark: u8, count: Size) | span(size: Size)

// Returns each place where code would begin, unless it's inside some earlier code. Finding them all
// in one pass keeps a paragraph from being searched again for each run that has no partner.
pub fn openings(page: [u8]) -> Map<Size, Opening> {
  var found = Map<Size, Opening>(), latest_runs = Map<Size, Size>()
  var at: Size = if page is [0xef, 0xbb, 0xbf, ..] { 3 } else { 0 }
  while at < page.size {
    line = first_line(page[at..])
    if opening_fence(line) is some(fence) {
      found[page.skip(at, indent)] = fence
      latest_runs = Map()
    } else if is_blank(line) {
      latest_runs = Map()
    } else {
      var end = at
      while page[end..at + line.size].find('`') is some(distance) {
        start = end + distance
        end = page.skip(start, "`")
        if latest_runs.get(end - start) is some(earlier) { found[earlier] = :span(end - earlier) }
        latest_runs[end - start] = start
      }
    }

    at += line.size
  }

  found
}

// Returns the size of the code that begins here, at the start of `rest`.
pub fn Opening.code_size(self, rest: [u8]) -> Size {
  match self {
    :span(size) => size
    :fence(mark, count) => fenced_size(rest, mark, count)
  }
}

fn opening_fence(line: [u8]) -> Opening? {
  text = line.trim_start_chars(indent)
  mark = try text.first()
  if mark is not '`' | '~' { return none }
  count = text.find_where(byte => byte != mark) else text.size
  if count >= 3 and not text[count..].has('`') { :fence(mark, count) } else { none }
}

fn fenced_size(rest: [u8], mark: u8, count: Size) -> Size {
  var at = first_line(rest).size
  while at < rest.size {
    line = first_line(rest[at..])
    at += line.size
    text = line.trim_chars(whitespace)
    if text.size >= count and text.all(byte => byte == mark) { break }
  }

  at
}

// The line includes its ending, which is LF, CR LF or CR.
fn first_line(rest: [u8]) -> [u8] {
  end = rest.find_in(line_breaks) else return rest
  rest[..end + if rest[end..].starts_with("\r\n") { 2 } else { 1 }]
}
