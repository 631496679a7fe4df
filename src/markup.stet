// Finds the parts of a page's HTML where brackets are more likely to be code than widgets.
import ./spans { Span, are_ascending, whitespace }

const nesting_elements: List<Text> = ["code", "kbd", "pre", "samp"]
const raw_elements: List<Text> = ["script", "style", "textarea"]  // These hold no markup.

// Returns the comments and the code elements, in order. One that isn't closed runs to the page's
// end.
pub fn code_spans(page: [u8]) -> List<Span> {
  claim are_ascending(result)

  var found = List<Span>(), at = 0
  while page[at..].find('<') is some(distance) {
    invariant are_ascending(found) and every span in found { span.end <= at }

    start = at + distance
    if code_size(page[start..]) is some(size) {
      found.push(Span { start, end: start + size })
      at = start + size
    } else {
      at = start + 1
    }
  }

  found
}

// Returns none unless `rest` begins with a comment or a code element.
fn code_size(rest: [u8]) -> Size? {
  element = nesting_elements.first_where(name => starts_with_name(rest[1..], name))
    else return raw_size(rest)

  var at = 1, depth = 1
  while rest[at..].find('<') is some(distance) {
    at += distance
    if rest[at..].starts_with("</") and starts_with_name(rest[at + 2..], element) {
      depth -= 1
      if depth == 0 { return at + 2 }
    } else if starts_with_name(rest[at + 1..], element) {
      depth += 1
    }

    at += raw_size(rest[at..]) else 1
  }

  rest.size
}

// Returns none unless `rest` begins with a comment or an element that holds no markup.
fn raw_size(rest: [u8]) -> Size? {
  if rest.starts_with("<!--") { return rest.find_bytes("-->") else rest.size }

  element = try raw_elements.first_where(name => starts_with_name(rest[1..], name))
  var at = 0
  while rest[at..].find_bytes("</") is some(distance) {
    at += distance + 2
    if starts_with_name(rest[at..], element) { return at }
  }

  rest.size
}

fn starts_with_name(rest: [u8], name: Str) -> Bool {
  next = rest.get(name.size) else return false
  (next == '>' or whitespace.has(next)) and rest.starts_with_no_case_ascii(name)
}
