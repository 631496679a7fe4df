fn is_code(page: Str, format: Format = :html) -> Bool {
  at = page.find_last('*') else panic("the last star marks the place to look at")
  code_spans(page, format).any(span => span.start <= at < span.end)
}

test "comments and code elements" {
  expect is_code(each("<!-- * -->", "<CODE>*</code>", "<pre\nid=a><b></b>*</pre>", "<script>*"))
  expect is_code("<pre></prefix>*</pre>")
}

test "each element that holds code" {
  name = each("code", "kbd", "pre", "samp", "script", "style", "textarea")
  expect is_code("<{name}>*</{name}>")
  expect not is_code("<{name}></{name}>*")
}

test "an element isn't ended by an end tag that's for one inside it, or in a comment" {
  expect is_code(each("<kbd><kbd>Ctrl</kbd>+*</kbd>", "<pre><!-- </pre> -->*</pre>"))
}

test "the rest of a page" {
  expect not is_code(
    each("*<code>", "<!-- <pre> -->*", "<!-->*", "<kbd></KBD >*", "<prefix>*", "*<")
  )
}

type Element = code | kbd | p
type RawText = comment | script | textarea

table Noise | text: Str {
  start_tag | "<kbd><script><textarea>"
  end_tag   | "</kbd></code>"
}

type Node = text | raw(RawText, Noise) | element(Element, List<Node>)

// Writes a star where the page is code, and a dot where it isn't.
fn source(nodes: [Node], in_code: Bool) -> Text {
  nodes
    .map(node => match node {
      :text => if in_code { "*" } else { "." }
      :raw(:comment, noise) => "<!--{noise.text}*-->"
      :raw(kind, noise) => "<{kind.name}>{noise.text}*</{kind.name}>"
      :element(kind, inside) =>
        "<{kind.name}>{source(inside, in_code or kind is not :p)}</{kind.name}>"
    })
    .join("")
}

test "however elements nest, code is just what's inside a code element" (nodes: List<Node>) {
  page = source(nodes, in_code: false)
  code = code_spans(page, :html)
  for at, byte in page.bytes {
    if byte is '*' | '.' {
      expect code.any(span => span.start <= at < span.end) == (byte == '*')
    }
  }
}

table Prefix | text: Str | is_marker: Bool {
  space      | " "       | false
  tab        | "\t"      | false
  quote      | ">"       | false
  dash       | "- "      | true
  plus       | "+\t"     | true
  star       | "* "      | true
  dot        | "1. "     | true
  bracket    | "2027)\t" | true
}

fn text_of(prefixes: [Prefix]) -> Text { prefixes.map(prefix => prefix.text).join("") }

test "a fence opens after any prefix, and closes after one that fits" (
  opening: List<Prefix>,
  drawn: List<Prefix>,
) {
  fence = each("```", "~~~")
  block = "a\n{text_of(opening)}{fence}\n"
  expect is_code("{block}*", :markdown)

  closing = each(copy drawn, drawn.filter(prefix => not prefix.is_marker))
  fits =
    closing.all(prefix => not prefix.is_marker and (prefix is not :quote or opening.has(:quote)))
  expect is_code("{block}{text_of(closing)}{fence}\n*", :markdown) == not fits
}

test "no fence opens after what only resembles a marker" (before: List<Prefix>) {
  other = each("-", "1.", "1 ", ". ", "a. ", "-- ", "1.2. ", "->", "-\u{a0}")
  expect not is_code("{text_of(before)}{other}~~~\n*", :markdown)
}
