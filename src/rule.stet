// What the web team has declared for one tag name.

pub type GroupSize = Int where it >= 1
pub data Grouping { container: Text, min_size: GroupSize = 1 }

// An attribute's value, without its quotes.
pub type Value = List<u8> where it.all(byte => byte is not '"' | '[' | ']')

// An attribute for a tag that lacks it. Only a default lets a tag have another value.
pub data Addition { name: Text, value: Value, is_default: Bool }

pub data Rule {
  unwraps: Bool = false,
  new_name: Text? = none,
  attribute_renames: Map<Text, Text> = Map(),  // The old names are in lower case.
  value_names: List<Text> = [],  // For the unnamed values, in order. No two are alike in any case.
  // By new name in lower case, then old value.
  value_changes: Map<Text, Map<List<u8>, Value>> = Map(),
  additions: Map<Text, Addition> = Map(),  // By name in lower case, in the rule's order.
  allowed_attributes: List<Text>? = none,  // These are new names, in lower case. None allows any.
  allowed_values: Map<Text, List<Value>> = Map(),  // By new name in lower case.
  allows_text: Bool = true,
  text_attribute: Text? = none,  // Where text goes if it isn't allowed.
  grouping: Grouping? = none,
  may_stand_alone: Bool = false,
  may_have_unnamed_values: Bool = false,
  may_be_bare_word: Bool = false,
}

// A key is an attribute's new name, in lower case.
pub fn Rule.allows_attribute(self, key: Str) -> Bool {
  allowed = @allowed_attributes else return true
  allowed.has(key)
}

pub fn Rule.allows_value(self, key: Str, value: [u8]) -> Bool {
  allowed = @allowed_values.get(key) else return true
  allowed.any(one => one == value)
}

// Each rule, by the name of the tag that it's for.
pub type Rules = Map<Text, Rule>
