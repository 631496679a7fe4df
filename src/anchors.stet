// Finds what only works where it stands on the page, and so can't move into an attribute's value.
import ./markdown
import ./markup { Format }
import ./rule { Rules }
import ./spans { Span }

// Returns where each Markdown fence begins, in order. A tag needs no anchor, as it has brackets.
pub fn find_all(page: [u8], format: Format, rules: Rules) -> List<Size> {
  claim result.is_sorted()
  claim every position in result {
    format is :markdown and markdown.openings(page).get(position) is some(:fence(_, _, _))
  }

  if format is :html or not rules.any((_, rule) => rule.text_attribute is not none) { return [] }

  // A fence that no longer had its own line would turn a sample into text, or text into a sample.
  markdown.openings(page)
    .filter_map((start, opening) => if opening is :fence(_, _, _) { some(start) } else { none })
    .sorted()
}

pub fn any_in(anchors: [Size], span: Span) -> Bool {
  proved require anchors.is_sorted()
  claim result == is_anchored(anchors, span)

  next = anchors.partition_point(position => position < span.start)
  anchors.get(next) is some(position) and position < span.end
}

pub spec fn is_anchored(anchors: [Size], span: Span) -> Bool {
  any position in anchors { span.start <= position < span.end }
}
