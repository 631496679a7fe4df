// A sample is a tag that a page only shows. It's in a comment or in code, or in Markdown it has a
// backslash before a bracket. Throughout, `code` is what `markup.code_spans` found on the page.
import ./shortcode { Shortcode, only_adds_doubts }
import ./spans { Span, are_ascending }
import ./tags { Tag }

pub fn mark_samples(edit found: List<Shortcode>, code: [Span]) {
  proved require are_ascending(code)
  claim only_adds_doubts(old found, found)
  claim doubts_samples(found, code)

  for edit shortcode in found {
    if has_sample_tag(shortcode, code) { shortcode.mark(:sample) }
  }
}

pub spec fn doubts_samples(found: [Shortcode], code: [Span]) -> Bool {
  every shortcode in found {
    if involves_sample(shortcode, code) { shortcode.doubt is not none }
  }
}

pub spec fn involves_sample(shortcode: Shortcode, code: [Span]) -> Bool {
  counts_as_sample(shortcode.tag, code)
    or counts_as_sample(shortcode.closer else shortcode.tag, code)
}

pub spec fn counts_as_sample(tag: Tag, code: [Span]) -> Bool {
  tag.has_backslash or any span in code { span.start <= tag.span.start < span.end }
}

pub fn has_sample_tag(shortcode: Shortcode, code: [Span]) -> Bool {
  claim if are_ascending(code) { result == involves_sample(shortcode, code) }

  is_sample(shortcode.tag, code) or (shortcode.closer is some(closer) and is_sample(closer, code))
}

pub fn has_only_sample_tags(shortcode: Shortcode, code: [Span]) -> Bool {
  is_sample(shortcode.tag, code) and is_sample(shortcode.closer else shortcode.tag, code)
}

// A live tag is one that's no sample.
pub fn has_live_closing_tag(shortcode: Shortcode, code: [Span]) -> Bool {
  last = shortcode.closer else shortcode.tag
  last.kind is :closing and not is_sample(last, code)
}

pub fn is_sample(tag: Tag, code: [Span]) -> Bool { tag.has_backslash or tag.begins_in(code) }
