// Works out, from how a whole site uses each name, which names are shortcodes and which of those
// enclose text. One page can't show that [tab] has lost its closing tag, or that [sic] is prose.
import ./doubt { Doubt }
import ./markup { Format }
import ./rule { Rule }
import ./shortcode { Shortcode }
import ./shortcodes { counts_as_sample, involves_sample }
import ./spans { Span }
import ./tags { Tag }

// Counts only the uses that prose wouldn't have.
type Usage {
  enclosing: Size = 0,
  alone_with_attributes: Size = 0,
  other: Size = 0,  // These don't count towards whether a tag stands alone.
}

pub type Survey { by_name: Map<Text, Usage> }

pub fn Survey.new() -> Survey { Survey { by_name: Map() } }

pub fn Survey.add_page(edit self, page: [u8], format: Format) {
  // A name that's used as prose wouldn't be is a shortcode, whatever pages come before or after.
  claim has_learned(old self, self, page, format, shortcodes.find_all(page, format))

  found = shortcodes.find_all(page, format)
  code = markup.code_spans(page, format)
  for at, shortcode in found {
    invariant has_learned(old self, self, page, format, found[..at])

    edit usage = @by_name.get_or_insert(shortcode.tag.name, Usage {})
    if shortcodes.has_sample_tag(shortcode, code) {
      if shortcode.tag.has_named_attribute() or shortcodes.has_live_closing_tag(shortcode, code) {
        usage.other += 1
      }
    } else if shortcode.closer is not none {
      usage.enclosing += 1
    } else if shortcode.tag.kind is :self_closing | :closing {
      usage.other += 1
    } else if shortcode.tag.has_named_attribute() {
      usage.alone_with_attributes += 1
    } else if tags.is_damaged_widget(page, shortcode.tag) {
      usage.other += 1
    }
  }
}

spec fn has_learned(
  before: Survey,
  after: Survey,
  page: [u8],
  format: Format,
  found: [Shortcode],
) -> Bool {
  every name: Text {
    after.is_shortcode(name)
      == (before.is_shortcode(name) or shows_shortcode(page, format, found, name))
  }
}

spec fn shows_shortcode(page: [u8], format: Format, found: [Shortcode], name: Str) -> Bool {
  any shortcode in found {
    shortcode.tag.name == name and is_evidence(page, markup.code_spans(page, format), shortcode)
  }
}

// A named attribute counts anywhere, and a closing tag wherever it isn't in code itself.
spec fn is_evidence(page: [u8], code: [Span], shortcode: Shortcode) -> Bool {
  last = shortcode.closer else shortcode.tag
  if any attribute in shortcode.tag.attributes { attribute.name is not none } { return true }
  if last.kind is :closing and not counts_as_sample(last, code) { return true }
  not involves_sample(shortcode, code)
    and (not looks_like_prose(shortcode) or tags.is_damaged_widget(page, shortcode.tag))
}

// Prose has no closing tag, no slash and no named attribute.
spec fn looks_like_prose(shortcode: Shortcode) -> Bool {
  shortcode.closer is none
    and shortcode.tag.kind is not :self_closing
    and every attribute in shortcode.tag.attributes { attribute.name is none }
}

fn Survey.usage(self, name: Str) -> Usage { @by_name.get(name) else Usage {} }

pub fn Survey.is_shortcode(self, name: Str) -> Bool { @usage(name) != Usage {} }

// Returns why `rule` shouldn't be tried on this shortcode, if there's a reason.
pub fn Survey.doubt(self, page: [u8], format: Format, shortcode: Shortcode, rule: Rule) -> Doubt? {
  claim if shortcode.doubt is not none { result is not none }

  // A word or a phrase in brackets is in doubt, unless its rule says that it may look like that.
  claim if looks_like_prose(shortcode) and result is none {
    if shortcode.tag.attributes.is_empty() {
      rule.may_be_bare_word or shortcode.tag.kind is not :opening
    } else {
      rule.may_have_unnamed_values
    }
  }

  // The survey adds no doubt about a tag that's closed.
  claim if shortcode.closer is not none { result == shortcode.doubt }
  claim if shortcode.tag.kind is :self_closing and not shortcode.is_phrase() {
    result == shortcode.doubt
  }

  tag = shortcode.tag
  if shortcode.doubt is not none { return shortcode.doubt }
  if is_closed(shortcode) { return none }
  if format is :markdown and page.get(tag.span.end) == '(' { return :may_be_prose }

  usage = @usage(tag.name)
  if tag.has_named_attribute() and not shortcode.is_phrase() {
    usually_alone = usage.alone_with_attributes > usage.enclosing
    return if usually_alone or rule.may_stand_alone { none } else { :never_closed }
  }

  if reads_as_code_or_link(page, tag) { return :may_be_prose }
  if not tag.attributes.is_empty() and not rule.may_have_unnamed_values { return :may_be_prose }
  is_meant_to_enclose = usage.enclosing > 0 or rule.unwraps
  if is_meant_to_enclose and not rule.may_stand_alone { return :prose_or_never_closed }
  if shortcode.is_bare_word() and not rule.may_be_bare_word { :may_be_prose } else { none }
}

fn is_closed(shortcode: Shortcode) -> Bool {
  shortcode.closer is not none
    or (shortcode.tag.kind is :self_closing and not shortcode.is_phrase())
}

// Recognizes a subscript, as in items[map], and Markdown's [map](/campus) and [map]: /campus.
fn reads_as_code_or_link(page: [u8], tag: Tag) -> Bool {
  tag.is_subscript or page.get(tag.span.end) is some('(' | ':')
}
