// One shortcode: its tag, its closing tag if it has one, and any doubt about it.
import ./doubt { Doubt }
import ./spans { Span, are_apart }
import ./tags { Tag, is_on_page }

// `tag` is the opening tag, unless this is a closing tag that has none.
pub data Shortcode { tag: Tag, closer: Tag? = none, doubt: Doubt? = none }
  where if closer is some(last) { tag.span.end <= last.span.start }

pub fn Shortcode.span(self) -> Span {
  // The claims about groups and losses rely on this and on `content` to reach just to the tags.
  claim result.start == @tag.span.start and result.end == (@closer else @tag).span.end

  Span { start: @tag.span.start, end: @closer?.span.end else @tag.span.end }
}

pub fn Shortcode.content(self) -> Span {
  claim result.start == @tag.span.end
  claim result.end == if @closer is some(closer) { closer.span.start } else { result.start }

  Span { start: @tag.span.end, end: @closer?.span.start else @tag.span.end }
}

// The first doubt is the one that's reported.
pub fn Shortcode.mark(edit self, doubt: Doubt) {
  if @doubt is none { @doubt = doubt }
}

// Each pass that casts doubt claims this.
pub spec fn only_adds_doubts(before: [Shortcode], after: [Shortcode]) -> Bool {
  after.size == before.size and every i in 0..before.size {
    after[i].tag == before[i].tag
      and after[i].closer == before[i].closer
      and (before[i].doubt is none or after[i].doubt == before[i].doubt)
  }
}

pub spec fn was_read_from(page: [u8], shortcode: Shortcode) -> Bool {
  is_on_page(page, shortcode.tag)
    and if shortcode.closer is some(closer) { is_on_page(page, closer) } else { true }
}

pub spec fn has_no_empty_tag(shortcode: Shortcode) -> Bool {
  shortcode.tag.span.start < shortcode.tag.span.end
    and if shortcode.closer is some(closer) { closer.span.start < closer.span.end } else { true }
}

// The opening tags are in order, and no byte is in two tags.
pub spec fn share_no_bytes(found: [Shortcode]) -> Bool {
  every j in 0..found.size {
    every i in 0..j { has_tags_apart(found[i], found[j]) }
  }
}

pub spec fn has_tags_apart(first: Shortcode, second: Shortcode) -> Bool {
  if first.tag.span.end > second.tag.span.start { return false }
  closer = first.closer else return true
  are_apart(closer.span, second.tag.span)
    and if second.closer is some(other) { are_apart(closer.span, other.span) } else { true }
}
