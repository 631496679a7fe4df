// Reads and writes single tags. Whether one is a shortcode or just prose is decided elsewhere.
import ./characters
import ./markup { Format }
import ./spans { Span, are_ascending, only_whitespace, whitespace }

pub type Kind =
  | opening       // [tab title="Fees"]
  | closing       // [/tab]
  | self_closing  // [staff id=7 /]
  | unreadable    // [tab title="Fees], whose span ends after the name

// The three parts, in order, are exactly the bytes that were read.
pub data Attribute {
  space: List<u8>,
  name: Text?,      // A value may have no name, as in [video intro.mp4].
  value: List<u8>,  // This includes any equals sign and quotes.
}

pub data Tag {
  span: Span,
  kind: Kind,
  name: Text,
  attributes: List<Attribute> = [],
  ending: List<u8> = [],        // All that follows the attributes, such as " /]".
  is_misspaced: Bool = false,   // [/ tab] is only text, but may have been meant as a closing tag.
  is_subscript: Bool = false,   // As in items[map] and items[0][map].
  has_backslash: Bool = false,  // As in Markdown's \[map id=1\], which makes it a sample.
}

const name_bytes = ascii_set_where(c => c is 'a'..='z' | 'A'..='Z' | '0'..='9' | '_' | '-')
const word_bytes = ascii_set_where(c => c is 'a'..='z' | 'A'..='Z' | '0'..='9' | '_')

const line_breaks: List<Text> = ["<br>", "<br/>", "<br />"]

pub fn is_attribute_name(word: Str) -> Bool { name_at(word, 0) == word }

pub fn is_tag_name(word: Str) -> Bool {
  is_attribute_name(word) and word[0] != '-' and word.bytes.any(byte => byte.is_letter())
}

pub fn ends_in_unfinished_name(bytes: [u8]) -> Bool {
  before_name = bytes.trim_end_chars(name_bytes)
  before_name.ends_with("[") or before_name.ends_with("[/")
}

// Returns all that's written like a tag, in order, unless its brackets are doubled, as in [[tab]].
pub fn find_all(page: [u8], format: Format = :html) -> List<Tag> {
  claim every tag in result { tag.is_misspaced or is_on_page(page, tag) }
  claim every tag in result { notes_backslash(page, format, tag) }
  claim are_in_order(result)

  var found = List<Tag>(), at = 0, subscript_end: Size? = none
  while page[at..].find('[') is some(distance) {
    invariant are_in_order(found) and every tag in found { tag.span.end <= at }

    at += distance
    is_subscript = at == subscript_end or (page.get(at - 1) is some(byte) and word_bytes.has(byte))
    if is_subscript {
      subscript_end = end_of(page, page.skip(at + 1, word_bytes), "]")
    }

    if (read_tag(page, format, at) else read_misspaced_closer(page, at)) is some(tag) {
      at = tag.span.end
      has_backslash = has_backslash_before_bracket(page, format, tag.span)
      if not has_doubled_brackets(page, tag.span) {
        found.push(Tag { ..tag, is_subscript, has_backslash })
      }
    } else {
      at += 1
    }
  }

  found
}

// The tag's parts hold every byte of its span, so nothing was lost in reading it.
pub spec fn is_on_page(page: [u8], tag: Tag) -> Bool {
  tag.span.start < tag.span.end <= page.size and page[tag.span.start..tag.span.end] == spelling(tag)
}

pub spec fn notes_backslash(page: [u8], format: Format, tag: Tag) -> Bool {
  tag.has_backslash == has_backslash_before_bracket(page, format, tag.span)
}

pub spec fn are_in_order(all_tags: [Tag]) -> Bool {
  every j in 0..all_tags.size {
    every i in 0..j { all_tags[i].span.end <= all_tags[j].span.start }
  }
}

pub spec fn spelling(tag: Tag) -> [u8] {
  bracket = if tag.kind is :closing { "[/".bytes } else { "[".bytes }
  bracket + tag.name.bytes + tag.attributes.flat_map(attribute_spelling) + tag.ending
}

spec fn attribute_spelling(attribute: Attribute) -> [u8] {
  name = attribute.name else return attribute.space + attribute.value
  attribute.space + name.bytes + attribute.value
}

// A second pair of brackets makes a page show a shortcode, and not run it.
pub fn has_doubled_brackets(page: [u8], span: Span) -> Bool {
  page[..span.start].ends_with("[") and page[span.end..].starts_with("]")
}

// Markdown shows a bracket that has a backslash before it as text.
pub fn has_backslash_before_bracket(page: [u8], format: Format, span: Span) -> Bool {
  format is :markdown and (page.get(span.start - 1) == '\\' or page.get(span.end - 2) == '\\')
}

// An attribute's name is the same in any case, unlike a tag's.
pub fn Attribute.key(self) -> Text? { @name.map(name => name.lower_ascii()) }

pub fn Attribute.with_name(self, name: Str) -> Attribute {
  claim result.text() == @text()

  Attribute {
    ..self,
    name,
    value: if @name is none { concat(["=".bytes, @value]) } else { @value },
  }
}

// The value, without any equals sign or quotes.
pub fn Attribute.text(self) -> [u8] { unquoted(@value[@value_start()..]) }

// Keeps the spacing, and the kind of quotes if those can hold the new text.
pub fn Attribute.with_text(take self, text: [u8]) -> Attribute {
  claim result.text() == text

  start = @value_start()
  quote = quote_for(text, old_value: @value[start..])
  Attribute { ..self, value: concat([@value[..start], quote.bytes, text, quote.bytes]) }
}

// Returns where the value itself begins, after any equals sign and the spaces around that.
fn Attribute.value_start(self) -> Size {
  first = @value.skip(0, whitespace)
  has_equals = @name is not none and @value.get(first) == '='
  if has_equals { @value.skip(first + 1, whitespace) } else { first }
}

fn unquoted(value: [u8]) -> [u8] {
  if value is ['"', .., '"'] | ['\'', .., '\''] { value[1..value.size - 1] } else { value }
}

fn quote_for(text: [u8], old_value: [u8]) -> Str {
  match old_value.first() {
    some('"') => "\""
    some('\'') => if text.has('\'') { "\"" } else { "'" }
    else => if not text.is_empty() and text.all(byte => name_bytes.has(byte)) { "" } else { "\"" }
  }
}

pub fn Tag.begins_in(self, sorted: [Span]) -> Bool {
  claim if are_ascending(sorted) {
    result == any span in sorted { span.start <= @span.start < span.end }
  }

  next = sorted.partition_point(span => span.end <= @span.start)
  sorted.get(next) is some(span) and span.start <= @span.start
}

pub fn Tag.has_named_attribute(self) -> Bool {
  @attributes.any(attribute => attribute.name is not none)
}

// The slash in [link url=/fees/] may be the end of the address, and not meant to close the tag.
pub fn Tag.slash_ends_address(self) -> Bool {
  @ending == "/]".bytes
    and @attributes.last() is some(last)
    and last.value.last() is not some('"' | '\'')
    and (last.value.has('/') or last.value.has('.'))
}

pub fn Tag.double_quote_count(self) -> Int {
  @attributes.sum(attribute => attribute.value.count(byte => byte == '"'))
}

// An unreadable tag has no attributes, but one like [map id=“2”] is still no phrase in prose.
pub fn is_damaged_widget(page: [u8], tag: Tag) -> Bool {
  if tag.kind is not :unreadable { return false }
  start = after_spaces_and_breaks(page, tag.span.end)
  name = name_at(page, start) else return false
  page.get(after_spaces_and_breaks(page, start + name.size)) == '='
}

fn after_spaces_and_breaks(page: [u8], start: Size) -> Size {
  var at = start
  loop {
    at = after_spaces(page, at)
    at += line_breaks.first_where(written => page[at..].starts_with_no_case_ascii(written))?.size
      else return at
  }
}

fn after_spaces(page: [u8], start: Size) -> Size {
  var at = start
  while characters.first(page[at..]) is some((character, size)) and characters.is_space(character) {
    at += size
  }

  at
}

pub fn Tag.make_self_closing(edit self) {
  claim closes_itself(self)

  space = @ending[..@ending.skip(0, whitespace)]
  @ending = concat([if space.is_empty() { " ".bytes } else { space }, "/]"])
  @kind = :self_closing
}

pub spec fn closes_itself(tag: Tag) -> Bool {
  tag.kind is :self_closing
    and tag.ending.strip_suffix("/]") is some(space)
    and only_whitespace(space)
}

pub fn Tag.written(self) -> List<u8> {
  claim result == spelling(self)

  var out = concat([if @kind is :closing { "[/" } else { "[" }, @name])
  for attribute in @attributes {
    out.extend(attribute.space)
    if attribute.name is some(name) { out.extend(name) }
    out.extend(attribute.value)
  }

  out + @ending
}

fn read_tag(page: [u8], format: Format, start: Size) -> Tag? {
  proved require page.get(start) == '['
  claim if result is some(tag) { tag.span.start == start and is_on_page(page, tag) }

  is_closing = page[start..].starts_with("[/")
  name_start = start + if is_closing { 2 } else { 1 }
  name = try name_at(page, name_start)
  if not is_tag_name(name) { return none }

  name_end = name_start + name.size
  if is_closing {
    end = try end_of(page, page.skip(name_end, whitespace), "]")
    return Tag { span: Span { start, end }, kind: :closing, name, ending: page[name_end..end] }
  }

  if read_opening(page, format, start, name) is some(tag) { return tag }
  if not may_begin_attributes(page[name_end..]) { return none }
  Tag { span: Span { start, end: name_end }, kind: :unreadable, name }
}

// Reads [/ tab] or [/tab&nbsp;]. The spaces aren't kept, since it's never written.
fn read_misspaced_closer(page: [u8], start: Size) -> Tag? {
  claim if result is some(tag) {
    tag.is_misspaced and start == tag.span.start < tag.span.end <= page.size
  }

  name_start = after_spaces(page, try end_of(page, start, "[/"))
  name = try name_at(page, name_start)
  if not is_tag_name(name) { return none }

  end = try end_of(page, after_spaces(page, name_start + name.size), "]")
  Tag { span: Span { start, end }, kind: :closing, name, is_misspaced: true }
}

// An editor may have put markup such as <br> in place of the space.
fn may_begin_attributes(rest: [u8]) -> Bool {
  (first, _) = characters.first(rest) else return false
  characters.is_space(first) or first is '=' | '<'
}

fn read_opening(page: [u8], format: Format, start: Size, name: Str) -> Tag? {
  spec name_end = start + 1 + name.size
  proved require name_end <= page.size and page[start..name_end] == "[".bytes + name.bytes
  claim if result is some(tag) { tag.span.start == start and is_on_page(page, tag) }

  var attributes = List<Attribute>(), at = start + 1 + name.size
  loop {
    invariant page[name_end..at] == attributes.flat_map(attribute_spelling)

    next = page.skip(at, whitespace)
    touches_value = next == at and not attributes.is_empty()
    if opening_end(page, format, next, touches_value) is some(end) {
      kind: Kind = if page[next] == '/' { :self_closing } else { :opening }
      return Tag { span: Span { start, end }, kind, name, attributes, ending: page[at..end] }
    }

    if next == at { return none }
    (attribute, attribute_end) = try read_attribute(page, next, space: page[at..next])
    attributes.push(attribute)
    at = attribute_end
  }
}

// Returns where an opening tag ends, if only its ], /] or \] is left at `start`. That last one only
// counts in Markdown, straight after a value, so \[video id="7"\] is a tag and \[toc\] is text.
fn opening_end(page: [u8], format: Format, start: Size, touches_value: Bool) -> Size? {
  match try page.get(start) {
    '/' => end_of(page, start, "/]")
    '\\' if format is :markdown and touches_value => end_of(page, start, `\]`)
    else => end_of(page, start, "]")
  }
}

// Returns the attribute, and where it ends.
fn read_attribute(page: [u8], start: Size, space: [u8]) -> (Attribute, Size)? {
  claim if result is some((attribute, end)) {
    start <= end <= page.size and attribute_spelling(attribute) == space + page[start..end]
  }

  if name_at(page, start) is some(name) {
    name_end = start + name.size
    if end_of(page, page.skip(name_end, whitespace), "=") is some(after_equals) {
      end = try value_end(page, page.skip(after_equals, whitespace))
      return (Attribute { space, name, value: page[name_end..end] }, end)
    }
  }

  end = try value_end(page, start)

  // A quotation in bracketed prose mustn't hide the shortcodes that are in it.
  if page[start..end].has('[') { return none }
  (Attribute { space, name: none, value: page[start..end] }, end)
}

// An unquoted value stops at a quote or a bracket. That keeps a page of unfinished tags from being
// read to its end once for each of them.
fn value_end(page: [u8], start: Size) -> Size? {
  first = try page.get(start)
  if first is '"' | '\'' {
    end = start + 2 + (try page[start + 1..].find(first))
    return if has_balanced_brackets(page[start..end]) { end } else { none }
  }

  var end = start
  while page.get(end) is some(byte) {
    if whitespace.has(byte) or byte is '"' | '\'' | '[' | ']' { break }
    if page[end..].starts_with("/]") { break }

    // An odd quote or space makes it unclear where the value ends.
    (character, size) = try characters.first(page[end..])
    if characters.is_space(character) { return none }
    if end == start and characters.is_quote(character) { return none }
    end += size
  }

  if end > start { end } else { none }
}

// Says whether `text` can be written in double quotes. WordPress ends a tag at its first ].
pub fn fits_in_quotes(text: [u8]) -> Bool {
  claim result == is_quotable(text)

  // Stopping at the first bracket keeps nested tags from each being read to the end.
  text.all(byte => byte is not '"' | '[' | ']')
}

pub spec fn is_quotable(text: [u8]) -> Bool {
  not text.has('"') and not text.has('[') and not text.has(']')
}

spec fn is_balanced(text: [u8]) -> Bool {
  open_brackets(text) == 0 and every end in 0..=text.size { open_brackets(text[..end]) >= 0 }
}

spec fn open_brackets(text: [u8]) -> Int {
  text.count(byte => byte == '[') - text.count(byte => byte == ']')
}

// A quote that was never finished takes in its own tag's closing bracket, up to some later quote.
fn has_balanced_brackets(value: [u8]) -> Bool {
  claim result == is_balanced(value)

  var depth = 0
  for at, byte in value {
    invariant depth == open_brackets(value[..at])
    invariant every end in 0..=at { open_brackets(value[..end]) >= 0 }

    if byte == '[' { depth += 1 } else if byte == ']' { depth -= 1 }
    if depth < 0 { return false }
  }

  depth == 0
}

fn name_at(page: [u8], start: Size) -> Str? {
  end = page.skip(start, name_bytes)
  if end > start { page[start..end].utf8() } else { none }
}

// Returns where `text` ends, if the page has it at `start`.
fn end_of(page: [u8], start: Size, text: Str) -> Size? {
  if page[start..].starts_with(text) { start + text.size } else { none }
}
