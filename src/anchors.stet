// Finds what only works where it stands on the page, and so can't move into an attribute's value.
import ./markdown
import ./markup { Format }
import ./rule { Rules }
import ./shortcodes { Shortcode }
import ./spans { Span }
import ./survey { Survey }

// Returns where each Markdown fence and each tag that isn't prose begins, in order.
pub fn find_all(
  page: [u8],
  format: Format,
  found: [Shortcode],
  rules: Rules,
  survey: Survey,
) -> List<Size> {
  var anchors = List<Size>()
  if not rules.any((_, rule) => rule.text_attribute is not none) { return anchors }

  for shortcode in found {
    tag = shortcode.tag
    if not rules.has(tag.name) and not survey.is_shortcode(tag.name) { continue }
    anchors.push(tag.span.start)
    if shortcode.closer is some(closer) { anchors.push(closer.span.start) }
  }

  // A fence that no longer had its own line would turn a sample into text, or text into a sample.
  if format is :markdown {
    for start, opening in markdown.openings(page) {
      if opening is :fence(_, _) { anchors.push(start) }
    }
  }

  anchors.sort()
  anchors
}

pub fn any_in(anchors: [Size], span: Span) -> Bool {
  next = anchors.partition_point(position => position < span.start)
  anchors.get(next) is some(position) and position < span.end
}
