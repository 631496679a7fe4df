// Finds what only works where it stands on the page, and so can't move into an attribute's value.
import ./markdown
import ./markup { Format }
import ./rule { Rules }
import ./shortcodes { Shortcode }
import ./spans { Span }
import ./survey { Survey }

// Returns where each Markdown fence and each tag that isn't prose begins, in order.
pub fn find_all(
  page: [u8],
  format: Format,
  found: [Shortcode],
  rules: Rules,
  survey: Survey,
) -> List<Size> {
  claim result.is_sorted()
  claim if rules.any((_, rule) => rule.text_attribute is not none) {
    has_each_tag(result, found, rules, survey)
  }

  // Nothing else keeps text from moving.
  claim every position in result {
    (format is :markdown and markdown.openings(page).get(position) is some(:fence(_, _, _)))
      or any shortcode in found {
        (rules.has(shortcode.tag.name) or survey.is_shortcode(shortcode.tag.name))
          and (position == shortcode.tag.span.start or position == shortcode.closer?.span.start)
      }
  }

  var anchors = List<Size>()
  if not rules.any((_, rule) => rule.text_attribute is not none) { return anchors }

  for at, shortcode in found {
    invariant has_each_tag(anchors, found[..at], rules, survey)

    tag = shortcode.tag
    if not rules.has(tag.name) and not survey.is_shortcode(tag.name) { continue }
    anchors.push(tag.span.start)
    if shortcode.closer is some(closer) { anchors.push(closer.span.start) }
  }

  // A fence that no longer had its own line would turn a sample into text, or text into a sample.
  if format is :markdown {
    for start, opening in markdown.openings(page) {
      if opening is :fence(_, _, _) { anchors.push(start) }
    }
  }

  prove has_each_tag(anchors, found, rules, survey)
  anchors.sort()
  anchors
}

pub fn any_in(anchors: [Size], span: Span) -> Bool {
  proved require anchors.is_sorted()
  claim result == is_anchored(anchors, span)

  next = anchors.partition_point(position => position < span.start)
  anchors.get(next) is some(position) and position < span.end
}

spec fn has_each_tag(anchors: [Size], found: [Shortcode], rules: Rules, survey: Survey) -> Bool {
  every shortcode in found {
    if rules.has(shortcode.tag.name) or survey.is_shortcode(shortcode.tag.name) {
      anchors.has(shortcode.tag.span.start)
        and if shortcode.closer is some(closer) { anchors.has(closer.span.start) } else { true }
    }
  }
}

pub spec fn is_anchored(anchors: [Size], span: Span) -> Bool {
  any position in anchors { span.start <= position < span.end }
}
