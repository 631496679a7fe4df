// Applies a rule to one shortcode, unless that would lose something.
import ./rule { Rule, Value }
import ./shortcode { Shortcode }
import ./spans { is_blank, only_whitespace, whitespace }
import ./tags { Attribute, Tag, closes_itself, is_quotable }

// What a shortcode's two tags become. None means that the page no longer has that tag.
pub data Revision {
  opener: Tag?,
  closer: Tag?,
  moves_text: Bool = false,  // What the tags enclosed is in `opener`, and leaves the page.
}

pub type Loss =
  | attribute(Attribute)
  | collision(Text)  // Two different attributes would both have this name.
  | text

pub fn Loss.message(self) -> Text {
  match self {
    :attribute(lost) => "its rule would lose {lost.name else ""}{lost.value.utf8_lossy()}"
    :collision(name) => "its rule would give two attributes the name {name}, and lose one"
    :text => "its rule would lose the text that it encloses"
  }
}

// `content` is what the shortcode encloses. It can't move if it has a Markdown fence, since a fence
// that no longer had its own line would turn a sample into text, or text into a sample.
pub fn revise(rule: Rule, shortcode: Shortcode, content: [u8], has_fence: Bool) -> Revision {
  spec before = shortcode.tag.attributes
  claim fails == would_lose(rule, before, content, has_fence)
  claim if succeeds { follows_rule(rule, shortcode, content, result) }

  // Every attribute is still there, and text that was enclosed still is, unless it's unwrapped
  // or moved.
  claim if succeeds and result.opener is none { before.is_empty() and result.closer is none }
  claim if succeeds and result.opener is some(opener) { keeps_all(rule, before, opener.attributes) }
  claim if succeeds and shortcode.closer is not none and result.closer is none {
    rule.unwraps or only_whitespace(content) or result.moves_text
  }

  claim if succeeds and result.moves_text {
    not has_fence
      and rule.text_attribute is not none
      and result.opener is some(opener)
      and keeps_text(content, opener.attributes, before.size)
  }

  tag = shortcode.tag
  kept = with_changed_values(rule, renamed(rule, tag.attributes))
  prove every i, attribute in kept {
    attribute.name == declared_name(rule, before, i)
      and attribute.space == before[i].space
      and has_declared_value(rule, before[i], attribute)
  }

  prove every i, attribute in kept { attribute.key() == declared_key(rule, before, i) }
  prove every i, attribute in kept {
    if attribute.key() is some(key) { attribute.text() == declared_text(rule, key, before[i]) }
  }

  if kept.find_where(attribute => not has_place(rule, attribute)) is some(at) {
    fail Loss.attribute(tag.attributes[at])
  }

  if collision(tag.attributes, kept) is some(name) { fail Loss.collision(name) }
  moves_text = not rule.allows_text and not is_blank(content)
  given = if moves_text { kept + [text_as_attribute(rule, kept, content, has_fence)] } else { kept }

  if rule.unwraps { return Revision { opener: none, closer: none } }

  added = missing_attributes(rule, given)
  opener = Tag { ..tag, name: rule.new_name else tag.name, attributes: given + added }
  if not rule.allows_text { return Revision { opener, closer: none, moves_text } }
  closer = shortcode.closer.map(last => Tag { ..last, name: rule.new_name else last.name })
  Revision { opener, closer }
}

fn renamed(rule: Rule, attributes: [Attribute]) -> List<Attribute> {
  claim result.size == attributes.size
  claim every i, attribute in result { is_named_as_declared(rule, attributes, i, attribute) }

  var done = List<Attribute>(), unnamed_count = 0
  done.reserve(attributes.size)
  for at, attribute in attributes {
    invariant unnamed_count == attributes[..at].count(earlier => earlier.name is none)
    invariant done.size == at

    key = attribute.key()
    new_name = if key is some(old_name) {
      rule.attribute_renames.get(old_name)
    } else {
      rule.value_names.get(unnamed_count)
    }

    if key is none { unnamed_count += 1 }
    done.push(if new_name is some(name) { attribute.with_name(name) } else { attribute })
  }

  done
}

spec fn is_named_as_declared(rule: Rule, before: [Attribute], at: Int, after: Attribute) -> Bool {
  original = before.get(at) else return false
  after.name == declared_name(rule, before, at)
    and after.space == original.space
    and after.text() == original.text()
    and keeps_value(original, after)
}

fn with_changed_values(rule: Rule, take attributes: List<Attribute>) -> List<Attribute> {
  claim result.size == (old attributes).size
  claim every i, before in old attributes {
    result[i].name == before.name
      and result[i].space == before.space
      and if declared_change(rule, before.key(), before) is some(text) {
        result[i].text() == text
      } else {
        result[i] == before
      }
  }

  if rule.value_changes.is_empty() { return attributes }
  for edit attribute in attributes {
    key = attribute.key() else continue
    text = rule.value_changes.get(key)?.get(attribute.text()) else continue
    attribute = attribute.with_text(text)
  }

  attributes
}

// The attribute already has its new name and value.
fn has_place(rule: Rule, attribute: Attribute) -> Bool {
  if rule.unwraps { return false }
  key = attribute.key() else return rule.allowed_attributes is none
  if not rule.allows_attribute(key) or not rule.allows_value(key, attribute.text()) { return false }
  addition = rule.additions.get(key) else return true
  addition.is_default or addition.value == attribute.text()
}

// Fails unless the rule has a place for the text, from which it would read back.
fn text_as_attribute(rule: Rule, kept: [Attribute], content: [u8], has_fence: Bool) -> Attribute {
  claim if succeeds { is_moved_text(rule, content, result) }

  name = rule.text_attribute else fail Loss.text
  key = name.lower_ascii()
  if kept.any(attribute => attribute.key() == key) { fail Loss.collision(key) }
  if has_fence or not tags.fits_in_quotes(content) { fail Loss.text }
  new_attribute(name, content.trim_chars(whitespace))
}

fn missing_attributes(rule: Rule, kept: [Attribute]) -> List<Attribute> {
  claim are_the_additions(rule, kept, result)

  rule.additions.values()
    .filter(addition => not kept.any(attribute => attribute.key() == addition.name.lower_ascii()))
    .map(addition => new_attribute(addition.name, addition.value))
}

fn new_attribute(name: Str, text: [u8]) -> Attribute {
  Attribute { space: " ".bytes, name, value: concat(["=\"".bytes, text, "\"".bytes]) }
}

fn collision(before: [Attribute], after: [Attribute]) -> Text? {
  proved require after.size == before.size
  claim (result is none) == every i in 0..before.size {
    every j in 0..before.size {
      if before[i].key() != before[j].key() and after[i].name is not none {
        after[i].key() != after[j].key()
      }
    }
  }

  var old_keys = Map<Text, Text?>()
  for at, attribute in before {
    invariant every done in 0..at {
      if after[done].key() is some(taken) { old_keys.get(taken) == some(before[done].key()) }
    }

    invariant every taken, old_key in old_keys {
      any done in 0..at { after[done].key() == taken and before[done].key() == old_key }
    }

    key = after[at].key() else continue
    if old_keys.get(key) is some(earlier) and earlier != attribute.key() { return key }
    old_keys[key] = attribute.key()
  }

  none
}

// The shortcode changes as its rule says, and in no other way, except that a tag which ends up
// standing alone may gain a slash.
pub spec fn follows_rule(
  rule: Rule,
  shortcode: Shortcode,
  content: [u8],
  revised: Revision,
) -> Bool {
  if rule.unwraps { return revised == Revision { opener: none, closer: none } }
  if revised.moves_text != has_unwanted_text(rule, content) { return false }
  opener = revised.opener else return false
  if not is_renamed(rule, shortcode.tag, opener) { return false }
  if not are_as_declared(rule, shortcode.tag.attributes, content, opener.attributes) {
    return false
  }

  if rule.allows_text and shortcode.closer is some(old_closer) {
    closer = revised.closer else return false
    ends_alike(shortcode.tag, opener)
      and is_renamed(rule, old_closer, closer)
      and closer.attributes == old_closer.attributes
      and ends_alike(old_closer, closer)
  } else {
    revised.closer is none
      and (ends_alike(shortcode.tag, opener) or gains_slash(shortcode.tag, opener))
  }
}

spec fn is_renamed(rule: Rule, before: Tag, after: Tag) -> Bool {
  after.name == (rule.new_name else before.name) and after.span == before.span
}

spec fn has_unwanted_text(rule: Rule, content: [u8]) -> Bool {
  not rule.allows_text and not only_whitespace(content)
}

// The old attributes come first, then any moved text, and then the additions.
spec fn are_as_declared(
  rule: Rule,
  before: [Attribute],
  content: [u8],
  after: [Attribute],
) -> Bool {
  moves = has_unwanted_text(rule, content)
  given = before.size + if moves { 1 } else { 0 }
  after.size >= given
    and (not moves or is_moved_text(rule, content, after[before.size]))
    and are_the_additions(rule, after[..given], after[given..])
    and every i in 0..before.size {
      after[i].name == declared_name(rule, before, i)
        and after[i].space == before[i].space
        and has_declared_value(rule, before[i], after[i])
    }
}

spec fn is_moved_text(rule: Rule, content: [u8], attribute: Attribute) -> Bool {
  rule.text_attribute is some(name)
    and attribute.name == name
    and attribute.space == " ".bytes
    and attribute.value == "=\"".bytes + content.trim_chars(whitespace) + "\"".bytes
}

// Just the attributes that the tag lacks are added, in the rule's order.
spec fn are_the_additions(rule: Rule, kept: [Attribute], added: [Attribute]) -> Bool {
  lacking = rule.additions.values()
    .filter(addition => not kept.any(attribute => attribute.key() == addition.name.lower_ascii()))
  added.size == lacking.size and every i, addition in lacking {
    added[i].space == " ".bytes
      and added[i].name == addition.name
      and added[i].value == "=\"".bytes + addition.value + "\"".bytes
  }
}

spec fn has_declared_value(rule: Rule, before: Attribute, after: Attribute) -> Bool {
  text = declared_change(rule, after.key(), before) else return keeps_value(before, after)
  after.text() == text
}

spec fn declared_change(rule: Rule, new_key: Text?, attribute: Attribute) -> Value? {
  rule.value_changes.get(try new_key)?.get(attribute.text())
}

// A value that's given a name gains only an equals sign.
spec fn keeps_value(before: Attribute, after: Attribute) -> Bool {
  if before.name is none and after.name is not none {
    after.value == "=".bytes + before.value
  } else {
    after.value == before.value
  }
}

spec fn declared_name(rule: Rule, attributes: [Attribute], at: Int) -> Text? {
  name = (try attributes.get(at)).name
    else return rule.value_names.get(attributes[..at].count(earlier => earlier.name is none))
  rule.attribute_renames.get(name.lower_ascii()) else name
}

spec fn declared_key(rule: Rule, attributes: [Attribute], at: Int) -> Text? {
  declared_name(rule, attributes, at)?.lower_ascii()
}

spec fn ends_alike(before: Tag, after: Tag) -> Bool {
  after.kind == before.kind and after.ending == before.ending
}

spec fn gains_slash(before: Tag, after: Tag) -> Bool {
  before.kind is :opening and closes_itself(after)
}

pub spec fn would_lose(
  rule: Rule,
  attributes: [Attribute],
  content: [u8],
  has_fence: Bool,
) -> Bool {
  (rule.unwraps and not attributes.is_empty())
    or not are_allowed(rule, attributes)
    or has_forbidden_value(rule, attributes)
    or would_overwrite(rule, attributes)
    or not stay_distinct(rule, attributes)
    or (has_unwanted_text(rule, content) and (has_fence or not can_move(rule, attributes, content)))
}

spec fn can_move(rule: Rule, attributes: [Attribute], content: [u8]) -> Bool {
  name = rule.text_attribute else return false
  is_quotable(content)
    and every i in 0..attributes.size { declared_key(rule, attributes, i) != name.lower_ascii() }
}

spec fn are_allowed(rule: Rule, attributes: [Attribute]) -> Bool {
  allowed = rule.allowed_attributes else return true
  every i in 0..attributes.size {
    declared_key(rule, attributes, i) is some(key) and allowed.has(key)
  }
}

spec fn has_forbidden_value(rule: Rule, attributes: [Attribute]) -> Bool {
  any i, attribute in attributes {
    declared_key(rule, attributes, i) is some(key)
      and rule.allowed_values.get(key) is some(allowed)
      and every value in allowed { value != declared_text(rule, key, attribute) }
  }
}

spec fn would_overwrite(rule: Rule, attributes: [Attribute]) -> Bool {
  any i, attribute in attributes {
    declared_key(rule, attributes, i) is some(key)
      and rule.additions.get(key) is some(addition)
      and not addition.is_default
      and addition.value != declared_text(rule, key, attribute)
  }
}

spec fn declared_text(rule: Rule, new_key: Text, attribute: Attribute) -> [u8] {
  declared_change(rule, new_key, attribute) else attribute.text()
}

spec fn stay_distinct(rule: Rule, attributes: [Attribute]) -> Bool {
  every i, one in attributes {
    every j, other in attributes {
      if one.key() != other.key() {
        declared_key(rule, attributes, i) != declared_key(rule, attributes, j)
      }
    }
  }
}

// Each value is in its place, and changed only as declared. None is hidden by another that has
// taken the same name.
pub spec fn keeps_all(rule: Rule, before: [Attribute], after: [Attribute]) -> Bool {
  after.size >= before.size and every i in 0..before.size {
    has_declared_value(rule, before[i], after[i]) and every j in 0..after.size {
      if j >= before.size or before[i].key() != before[j].key() { after[i].key() != after[j].key() }
    }
  }
}

// The attribute at `at` holds all of the text but its outer whitespace, and nothing in the text
// could end its quotes or its tag, or begin another. No other attribute has its name.
pub spec fn keeps_text(content: [u8], attributes: [Attribute], at: Int) -> Bool {
  moved = attributes.get(at) else return false
  moved.value == "=\"".bytes + content.trim_chars(whitespace) + "\"".bytes
    and (every byte in content { byte is not '"' | '[' | ']' })
    and moved.name is not none
    and every i, other in attributes { i == at or other.key() != moved.key() }
}
