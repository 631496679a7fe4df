// Applies a rule to one shortcode, unless that would lose something.
import ./rule { Rule }
import ./shortcodes { Shortcode }
import ./spans { is_blank, only_whitespace }
import ./tags { Attribute, Tag, closes_itself }

// What a shortcode's two tags become. None means that the page no longer has that tag.
pub data Revision { opener: Tag?, closer: Tag? }

pub type Loss =
  | attribute(Attribute)
  | collision(Text)  // Two different attributes would both have this name.
  | text

pub fn Loss.message(self) -> Text {
  match self {
    :attribute(lost) => "its rule would lose {lost.name else ""}{lost.value.utf8_lossy()}"
    :collision(name) => "its rule would give two attributes the name {name}, and lose one"
    :text => "its rule would lose the text that it encloses"
  }
}

// `content` is what the shortcode encloses.
pub fn revise(rule: Rule, shortcode: Shortcode, content: [u8]) -> Revision {
  spec before = shortcode.tag.attributes
  claim fails == would_lose(rule, before, content)
  claim if succeeds { follows_rule(rule, shortcode, result) }

  // Every attribute is still there, and text that was enclosed still is, unless it's unwrapped.
  claim if succeeds and result.opener is none { before.is_empty() and result.closer is none }
  claim if succeeds and result.opener is some(opener) { keeps_all(before, opener.attributes) }
  claim if succeeds and shortcode.closer is not none and result.closer is none {
    rule.unwraps or only_whitespace(content)
  }

  attributes = shortcode.tag.attributes
  if attributes.first_where(attribute => not has_place(rule, attribute)) is some(lost) {
    fail Loss.attribute(lost)
  }

  if collision(rule, attributes) is some(name) { fail Loss.collision(name) }
  if not rule.allows_text and not is_blank(content) { fail Loss.text }
  if rule.unwraps { return Revision { opener: none, closer: none } }

  opener = renamed(rule, shortcode.tag)
  if not rule.allows_text { return Revision { opener, closer: none } }
  Revision { opener, closer: shortcode.closer.map(closer => renamed(rule, closer)) }
}

fn renamed(rule: Rule, tag: Tag) -> Tag {
  attributes = tag.attributes.map(attribute => renamed_attribute(rule, attribute))
  Tag { ..tag, name: rule.new_name else tag.name, attributes }
}

fn renamed_attribute(rule: Rule, attribute: Attribute) -> Attribute {
  key = attribute.key() else return attribute
  name = rule.attribute_renames.get(key) else return attribute
  Attribute { ..attribute, name }
}

fn new_key(rule: Rule, attribute: Attribute) -> Text? {
  claim result == declared_name(rule, attribute)?.lower_ascii()

  renamed_attribute(rule, attribute).key()
}

fn has_place(rule: Rule, attribute: Attribute) -> Bool {
  if rule.unwraps { return false }
  allowed = rule.allowed_attributes else return true
  new_key(rule, attribute) is some(key) and allowed.has(key)
}

fn collision(rule: Rule, attributes: [Attribute]) -> Text? {
  claim (result is none) == stay_distinct(rule, attributes)

  var old_keys = Map<Text, Text?>()
  for at, attribute in attributes {
    invariant every done in attributes[..at] {
      if new_key(rule, done) is some(taken) { old_keys.get(taken) == some(done.key()) }
    }

    invariant every taken, old_key in old_keys {
      any done in attributes[..at] { new_key(rule, done) == taken and done.key() == old_key }
    }

    key = new_key(rule, attribute) else continue
    if old_keys.get(key) is some(earlier) and earlier != attribute.key() { return key }
    old_keys[key] = attribute.key()
  }

  none
}

// The shortcode changes as its rule says, and in no other way, except that a tag which ends up
// standing alone may gain a slash.
pub spec fn follows_rule(rule: Rule, shortcode: Shortcode, revised: Revision) -> Bool {
  if rule.unwraps { return revised.opener is none and revised.closer is none }
  opener = revised.opener else return false
  if not is_renamed(rule, shortcode.tag, opener) { return false }
  if rule.allows_text and shortcode.closer is some(old_closer) {
    closer = revised.closer else return false
    ends_alike(shortcode.tag, opener)
      and is_renamed(rule, old_closer, closer)
      and ends_alike(old_closer, closer)
  } else {
    revised.closer is none
      and (ends_alike(shortcode.tag, opener) or gains_slash(shortcode.tag, opener))
  }
}

spec fn is_renamed(rule: Rule, before: Tag, after: Tag) -> Bool {
  after.name == (rule.new_name else before.name)
    and after.span == before.span
    and after.attributes.size == before.attributes.size
    and every i, attribute in before.attributes {
      after.attributes[i].name == declared_name(rule, attribute)
        and after.attributes[i].space == attribute.space
        and after.attributes[i].value == attribute.value
    }
}

spec fn declared_name(rule: Rule, attribute: Attribute) -> Text? {
  name = attribute.name else return none
  rule.attribute_renames.get(name.lower_ascii()) else name
}

spec fn ends_alike(before: Tag, after: Tag) -> Bool {
  after.kind == before.kind and after.ending == before.ending
}

spec fn gains_slash(before: Tag, after: Tag) -> Bool {
  before.kind is :opening and closes_itself(after)
}

pub spec fn would_lose(rule: Rule, attributes: [Attribute], content: [u8]) -> Bool {
  (rule.unwraps and not attributes.is_empty())
    or not are_allowed(rule, attributes)
    or not stay_distinct(rule, attributes)
    or (not rule.allows_text and not only_whitespace(content))
}

spec fn are_allowed(rule: Rule, attributes: [Attribute]) -> Bool {
  allowed = rule.allowed_attributes else return true
  every attribute in attributes { new_key(rule, attribute) is some(key) and allowed.has(key) }
}

spec fn stay_distinct(rule: Rule, attributes: [Attribute]) -> Bool {
  every one in attributes {
    every other in attributes {
      if one.key() != other.key() { new_key(rule, one) != new_key(rule, other) }
    }
  }
}

// Each value is in its place, and none is hidden by another that has taken the same name.
pub spec fn keeps_all(before: [Attribute], after: [Attribute]) -> Bool {
  after.size == before.size and every i in 0..before.size {
    after[i].value == before[i].value and every j in 0..before.size {
      if before[i].key() != before[j].key() { after[i].key() != after[j].key() }
    }
  }
}
