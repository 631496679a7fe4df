// Says which tags may only be prose in brackets. Three questions turn on that, and their answers
// are meant to differ:
// - May this tag be rewritten? That goes by its `Shape`, and by what stands beside it.
// - May it have taken another's closing tag? `may_take_closer` suspects some closed tags too.
// - Is its name a shortcode's, and does it usually stand alone? survey.stet counts any named
//   attribute, even a phrase's, so that no widget is missing from the inventory.
import ./markdown
import ./markup { Format }
import ./shortcode { Shortcode, only_adds_doubts }

pub type Shape =
  | closed     // [tab]…[/tab] or [staff id=7 /]
  | bare_word  // [sic]
  | phrase     // [video of the n=30 trial], whose first value is unnamed
  | named      // [video id=1 autoplay], whose first value is named
  | damaged    // [tab title="Fees]
  | stray      // [/tab], with no opening tag

pub fn shape_of(shortcode: Shortcode) -> Shape {
  if shortcode.closer is not none { return :closed }
  tag = shortcode.tag
  begins_unnamed = tag.attributes.first() is some(first) and first.name is none
  match tag.kind {
    :unreadable => :damaged
    :closing => :stray
    :opening if tag.attributes.is_empty() => :bare_word
    :opening => if begins_unnamed { :phrase } else { :named }
    // The slash in [video at https://uni.example/talks/] may close nothing.
    :self_closing => if begins_unnamed and tag.slash_ends_address() { :phrase } else { :closed }
  }
}

// Recognizes items[map], [map](/campus) and [map]: /campus. A word or a phrase is suspected on any
// page, but a tag that begins with a named attribute only where Markdown would make a link of it.
pub fn is_subscript_or_link(page: [u8], format: Format, shortcode: Shortcode) -> Bool {
  next = page.get(shortcode.tag.span.end)
  is_link = next == '('
  match shape_of(shortcode) {
    :bare_word | :phrase => is_link or next == ':' or shortcode.tag.is_subscript
    :named => is_link and format is :markdown
    :closed | :damaged | :stray => false
  }
}

// On any page that has the line "[map]: /campus", each [map] may be a Markdown link.
pub fn mark_link_labels(edit found: List<Shortcode>, page: [u8]) {
  claim only_adds_doubts(old found, found)

  var labels = Set<List<u8>>()
  for shortcode in found {
    if not markdown.defines_link(page, shortcode.tag.span) { continue }
    if link_label(page, shortcode) is some(label) { labels.add(label) }
  }

  if labels.is_empty() { return }
  for edit shortcode in found {
    if link_label(page, shortcode) is some(label) and labels.has(label) {
      shortcode.mark(:may_be_prose)
    }
  }
}

fn link_label(page: [u8], shortcode: Shortcode) -> List<u8>? {
  if shape_of(shortcode) is not :bare_word | :phrase { return none }
  markdown.label_key(page, shortcode.tag.span)
}

// In "[tab id=1]Press [tab] now[/tab]", the second tag is prose, and took the first one's closing
// tag. So having one doesn't clear a tag. A named attribute does, except in a phrase, but prose
// that already has a closing tag is no phrase. README.md has that among its limits.
pub fn may_take_closer(shortcode: Shortcode) -> Bool {
  not shortcode.tag.has_named_attribute() or shape_of(shortcode) is :phrase
}
