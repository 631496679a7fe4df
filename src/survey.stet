// Works out, from how a whole site uses each name, which names are shortcodes and which of those
// enclose text. One page can't show that [tab] has lost its closing tag, or that [sic] is prose.
import ./doubt { Doubt }
import ./markup { Format }
import ./prose
import ./rule { Rule }
import ./samples { counts_as_sample, has_live_closing_tag, has_sample_tag, involves_sample }
import ./shortcode { Shortcode }
import ./shortcodes
import ./spans { Span }
import ./tags { Tag }

// Counts the uses that show a name to be a shortcode's. A phrase is among them if it has a named
// attribute or a slash, though that doesn't clear the phrase itself of being prose.
type Usage {
  enclosing: Size = 0,
  alone_with_attributes: Size = 0,
  other: Size = 0,  // These don't count towards whether a tag stands alone.
}

pub type Survey { by_name: Map<Text, Usage> }

pub fn Survey.new() -> Survey { Survey { by_name: Map() } }

pub fn Survey.add_page(edit self, page: [u8], format: Format) {
  // One piece of evidence makes a name a shortcode, whatever pages come before or after.
  claim has_learned(old self, self, page, format, shortcodes.find_all(page, format))

  found = shortcodes.find_all(page, format)
  code = markup.code_spans(page, format)
  for at, shortcode in found {
    invariant has_learned(old self, self, page, format, found[..at])

    edit usage = @by_name.get_or_insert(shortcode.tag.name, Usage {})
    if has_sample_tag(shortcode, code) {
      if shortcode.tag.has_named_attribute() or has_live_closing_tag(shortcode, code) {
        usage.other += 1
      }
    } else if shortcode.closer is not none {
      usage.enclosing += 1
    } else if shortcode.tag.kind is :self_closing | :closing {
      usage.other += 1
    } else if shortcode.tag.has_named_attribute() {
      usage.alone_with_attributes += 1
    } else if tags.is_damaged_widget(page, shortcode.tag) {
      usage.other += 1
    }
  }
}

spec fn has_learned(
  before: Survey,
  after: Survey,
  page: [u8],
  format: Format,
  found: [Shortcode],
) -> Bool {
  every name: Text {
    after.is_shortcode(name)
      == (before.is_shortcode(name) or shows_shortcode(page, format, found, name))
  }
}

spec fn shows_shortcode(page: [u8], format: Format, found: [Shortcode], name: Str) -> Bool {
  any shortcode in found {
    shortcode.tag.name == name and is_evidence(page, markup.code_spans(page, format), shortcode)
  }
}

// A named attribute counts anywhere, and a closing tag wherever it isn't a sample itself.
spec fn is_evidence(page: [u8], code: [Span], shortcode: Shortcode) -> Bool {
  last = shortcode.closer else shortcode.tag
  if any attribute in shortcode.tag.attributes { attribute.name is not none } { return true }
  if last.kind is :closing and not counts_as_sample(last, code) { return true }
  not involves_sample(shortcode, code)
    and (not is_only_words(shortcode) or tags.is_damaged_widget(page, shortcode.tag))
}

// As in [sic] and [see below]. This leaves out a phrase that has a named attribute or a slash.
spec fn is_only_words(shortcode: Shortcode) -> Bool {
  shortcode.closer is none
    and shortcode.tag.kind is not :self_closing
    and every attribute in shortcode.tag.attributes { attribute.name is none }
}

fn Survey.usage(self, name: Str) -> Usage { @by_name.get(name) else Usage {} }

pub fn Survey.is_shortcode(self, name: Str) -> Bool { @usage(name) != Usage {} }

// Returns why `rule` shouldn't be tried on this shortcode, if there's a reason.
pub fn Survey.doubt(self, page: [u8], format: Format, shortcode: Shortcode, rule: Rule) -> Doubt? {
  claim if shortcode.doubt is not none { result is not none }

  // A word or a phrase in brackets is in doubt, unless its rule says that it may look like that.
  claim if is_only_words(shortcode) and result is none {
    if shortcode.tag.attributes.is_empty() {
      rule.may_be_bare_word or shortcode.tag.kind is not :opening
    } else {
      rule.may_have_unnamed_values
    }
  }

  // The survey adds no doubt about a tag that's closed.
  claim if shortcode.closer is not none { result == shortcode.doubt }
  claim if is_closed_by_slash(shortcode.tag) { result == shortcode.doubt }

  if shortcode.doubt is not none { return shortcode.doubt }
  if prose.is_subscript_or_link(page, format, shortcode) { return :may_be_prose }

  name = shortcode.tag.name
  match prose.shape_of(shortcode) {
    :named if not @usage(name).lets_named_stand_alone(rule) => :never_closed
    :phrase if not rule.may_have_unnamed_values => :may_be_prose
    :phrase | :bare_word if not @usage(name).lets_words_stand_alone(rule) => :prose_or_never_closed
    :bare_word if not rule.may_be_bare_word => :may_be_prose
    :closed | :named | :phrase | :bare_word => none
    :damaged => :unreadable
    :stray => :never_opened
  }
}

// A phrase's last slash may only be the end of an address.
spec fn is_closed_by_slash(tag: Tag) -> Bool {
  if tag.kind is not :self_closing { return false }
  first = tag.attributes.first() else return true
  first.name is not none or not tag.slash_ends_address()
}

// A tag with named attributes goes by the majority, and a tie is in doubt.
fn Usage.lets_named_stand_alone(self, rule: Rule) -> Bool {
  rule.may_stand_alone or @alone_with_attributes > @enclosing
}

// For a word or a phrase, one pair anywhere casts doubt, and so does a rule that unwraps.
fn Usage.lets_words_stand_alone(self, rule: Rule) -> Bool {
  rule.may_stand_alone or (@enclosing == 0 and not rule.unwraps)
}
