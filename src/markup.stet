// Finds the parts of a page where brackets are more likely to be code than widgets.
import ./markdown
import ./spans { Span, are_ascending, whitespace }

const nesting_elements: List<Text> = ["code", "kbd", "pre", "samp"]
const raw_elements: List<Text> = ["script", "style", "textarea"]  // These hold no markup.

const opening_bytes = ascii_set("<`~")

// A page in Markdown may hold HTML too.
pub type Format = html | markdown

pub fn format_of(page_name: Str) -> Format {
  is_markdown =
    page_name.ends_with_no_case_ascii(".md") or page_name.ends_with_no_case_ascii(".markdown")
  if is_markdown { :markdown } else { :html }
}

// Returns the comments, the code elements and any Markdown code, in order. Whichever begins first
// holds until its own end, or else the page's.
pub fn code_spans(page: [u8], format: Format) -> List<Span> {
  claim are_ascending(result)

  openings = if format is :markdown { markdown.openings(page) } else { Map() }
  var found = List<Span>(), at = 0
  while find_opening(page[at..], format) is some(distance) {
    invariant are_ascending(found) and every span in found { span.end <= at }

    start = at + distance
    rest = page[start..]
    code = if rest[0] == '<' { html_size(rest) } else { openings.get(start)?.code_size(rest) }
    if code is some(size) {
      found.push(Span { start, end: start + size })
      at = start + size
    } else {
      at = start + 1
    }
  }

  found
}

// Searching for one byte is faster.
fn find_opening(rest: [u8], format: Format) -> Int? {
  if format is :markdown { rest.find_in(opening_bytes) } else { rest.find('<') }
}

// Returns none unless `rest` begins with a comment or a code element.
fn html_size(rest: [u8]) -> Size? {
  element = nesting_elements.first_where(name => starts_with_name(rest[1..], name))
    else return raw_size(rest)

  var at = 1, depth = 1
  while rest[at..].find('<') is some(distance) {
    at += distance
    if rest[at..].starts_with("</") and starts_with_name(rest[at + 2..], element) {
      depth -= 1
      if depth == 0 { return at + 2 }
    } else if starts_with_name(rest[at + 1..], element) {
      depth += 1
    }

    at += raw_size(rest[at..]) else 1
  }

  rest.size
}

// Returns none unless `rest` begins with a comment or an element that holds no markup.
fn raw_size(rest: [u8]) -> Size? {
  if rest.starts_with("<!--") { return rest.find_bytes("-->") else rest.size }

  element = try raw_elements.first_where(name => starts_with_name(rest[1..], name))
  var at = 0
  while rest[at..].find_bytes("</") is some(distance) {
    at += distance + 2
    if starts_with_name(rest[at..], element) { return at }
  }

  rest.size
}

fn starts_with_name(rest: [u8], name: Str) -> Bool {
  next = rest.get(name.size) else return false
  (next == '>' or whitespace.has(next)) and rest.starts_with_no_case_ascii(name)
}
