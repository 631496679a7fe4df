// Reads the rules file, whose format README.md describes.
import ./rule { Addition, GroupSize, Grouping, Rule, Rules, Value }
import ./spans { whitespace }
import ./tags

pub data InvalidLine { number: Int, mistake: Mistake }

pub table Mistake     | message: Str {
  no_heading          | "expected a heading such as [notice] before this"
  unknown_instruction | "expected rename, name, change, set, default, move, allow, unwrap, group or may, as in the README"
  bad_tag_name        | "a tag's name has only letters, digits, _ or -, needs a letter, and can't begin with -"
  bad_attribute_name  | "an attribute's name has only letters, digits, _ or -"
  bad_value           | "a value goes in double quotes, and has no double quote or square bracket inside"
  bad_group_size      | "a group's size is a whole number, and at least 1"
  repeated_heading    | "this tag already has a rule"
  repeated_name       | "two values can't be given the same name"
  conflict            | "this repeats or contradicts an earlier line of the rule"
  unwrap_with_change  | "an unwrapped tag is removed, so its rule can't also rename, allow or group"
  unwrap_with_values  | "an unwrapped tag is removed, so its rule can't have an instruction about values"
  unwrap_with_move    | "an unwrapped tag is removed, so its text can't move to an attribute"
  move_with_values    | "the attribute that text moves to can't have a set, a change or allow values"
  forbidden_name      | "this rule writes an attribute that it doesn't allow"
  forbidden_value     | "this rule writes a value that it doesn't allow"
  own_container       | "a tag can't be grouped in a container of its own name"
}

type Heading { name: Str, line_number: Int }

pub fn parse(text: Str) -> Rules {
  var rules = Map<Text, Rule>(), headings = List<Heading>()
  for index, line in text.trim_prefix("\u{feff}").lines() {
    words = words_of(line)
    if words.is_empty() { continue }
    {
      if words is [word] and word.strip_prefix("[")?.strip_suffix("]") is some(name) {
        if rules.has(name) { fail Mistake.repeated_heading }
        rules[tag_name(name)] = Rule {}
        headings.push(Heading { name, line_number: index + 1 })
      } else {
        heading = headings.last() else fail Mistake.no_heading
        edit current = rules.get(heading.name) else panic("each heading has a rule")
        add_instruction(edit current, words)
      }
    } catch mistake {
      fail InvalidLine { number: index + 1, mistake }
    }
  }

  for heading in headings {
    finished = rules.get(heading.name) else panic("each heading has a rule")
    check_consistent(heading.name, finished) catch mistake {
      fail InvalidLine { number: heading.line_number, mistake }
    }
  }

  rules
}

// Returns the words before any comment. One that begins with a quote runs at least to the next.
fn words_of(line: Str) -> List<Str> {
  var words = List<Str>(), at = 0
  loop {
    start = line.skip(at, whitespace)
    at = start
    if line.get(start) == '"' { at += 1 + line[start + 1..].find_or_end('"') }
    while line.get(at) is some(byte) and byte != '#' and not whitespace.has(byte) { at += 1 }
    if at == start { return words }
    words.push(line[start..at])
  }
}

fn add_instruction(edit current: Rule, words: [Str]) {
  match words {
    ["unwrap"] => current.unwraps = true
    ["rename", "to", name] => set_once(edit current.new_name, tag_name(name))
    ["rename", "attribute", from, "to", to] => {
      key = attribute_name(from).lower_ascii()
      if current.attribute_renames.has(key) { fail Mistake.conflict }
      current.attribute_renames[key] = attribute_name(to)
    }
    ["name", "values", _, ..] => {
      if not current.value_names.is_empty() { fail Mistake.conflict }
      names = words[2..].map(attribute_name)
      if Set.of(names.map(name => name.lower_ascii())).size < names.size {
        fail Mistake.repeated_name
      }

      current.value_names = names
    }
    ["change", "attribute", name, "from", from, "to", to] => {
      edit changes = current.value_changes.get_or_insert(attribute_name(name).lower_ascii(), Map())
      old_value = quoted_value(from)
      if changes.has(old_value) { fail Mistake.conflict }
      changes[old_value] = quoted_value(to)
    }
    ["set" | "default", "attribute", name, "to", value] => {
      key = attribute_name(name).lower_ascii()
      if current.additions.has(key) { fail Mistake.conflict }
      is_default = words[0] == "default"
      current.additions[key] = Addition { name, value: quoted_value(value), is_default }
    }
    ["move", "text", "to", "attribute", name] => {
      set_once(edit current.text_attribute, attribute_name(name))
      current.allows_text = false
    }
    ["allow", "attributes", _, ..] => {
      names = words[2..].map(word => attribute_name(word).lower_ascii())
      set_once(edit current.allowed_attributes, names)
    }
    ["allow", "no", "attributes"] => set_once(edit current.allowed_attributes, List<Text>())
    ["allow", "values", name, _, ..] => {
      key = attribute_name(name).lower_ascii()
      if current.allowed_values.has(key) { fail Mistake.conflict }
      current.allowed_values[key] = words[3..].map(quoted_value)
    }
    ["allow", "no", "text"] => current.allows_text = false
    ["group", "in", name] => set_once(edit current.grouping, Grouping { container: tag_name(name) })
    ["group", size, "or", "more", "in", name] => {
      grouping = Grouping { container: tag_name(name), min_size: group_size(size) }
      set_once(edit current.grouping, grouping)
    }
    ["may", "stand", "alone"] => current.may_stand_alone = true
    ["may", "have", "unnamed", "values"] => current.may_have_unnamed_values = true
    ["may", "be", "a", "bare", "word"] => current.may_be_bare_word = true
    else => fail Mistake.unknown_instruction
  }
}

fn check_consistent(name: Str, current: Rule) {
  if current.text_attribute is some(target) { check_move(current, target.lower_ascii()) }

  keeps_tag = current.new_name is not none
    or not current.attribute_renames.is_empty()
    or current.allowed_attributes is not none
    or not current.allows_text
    or current.grouping is not none
  if current.unwraps and keeps_tag { fail Mistake.unwrap_with_change }

  has_values = not current.value_names.is_empty()
    or not current.value_changes.is_empty()
    or not current.additions.is_empty()
    or not current.allowed_values.is_empty()
  if current.unwraps and has_values { fail Mistake.unwrap_with_values }
  if current.grouping is some(grouping) and grouping.container == (current.new_name else name) {
    fail Mistake.own_container
  }

  check_writes_allowed(current)
}

// `key` is the attribute that the rule moves text to.
fn check_move(current: Rule, key: Str) {
  if current.unwraps { fail Mistake.unwrap_with_move }
  if not current.allows_attribute(key) { fail Mistake.forbidden_name }

  is_set = current.additions.get(key) is some(addition) and not addition.is_default
  if is_set or current.value_changes.has(key) or current.allowed_values.has(key) {
    fail Mistake.move_with_values
  }
}

fn check_writes_allowed(current: Rule) {
  keys = current.value_names.map(name => name.lower_ascii()) + current.additions.keys()
  if not keys.all(key => current.allows_attribute(key)) { fail Mistake.forbidden_name }

  for key, addition in current.additions {
    if not current.allows_value(key, addition.value) { fail Mistake.forbidden_value }
  }

  for key, changes in current.value_changes {
    if not changes.all((_, value) => current.allows_value(key, value)) {
      fail Mistake.forbidden_value
    }
  }
}

fn set_once<T>(edit slot: T?, take value: T) {
  if slot is not none { fail Mistake.conflict }
  slot = value
}

fn tag_name(word: Str) -> Text {
  if not tags.is_tag_name(word) { fail Mistake.bad_tag_name }
  word
}

fn attribute_name(word: Str) -> Text {
  if not tags.is_attribute_name(word) { fail Mistake.bad_attribute_name }
  word
}

fn quoted_value(word: Str) -> Value {
  inside = word.strip_prefix("\"")?.strip_suffix("\"") else fail Mistake.bad_value
  Value.of(copy inside.bytes) else fail Mistake.bad_value
}

fn group_size(word: Str) -> GroupSize {
  number = word.parse_digits(10) else fail Mistake.bad_group_size
  GroupSize.of(number) else fail Mistake.bad_group_size
}
