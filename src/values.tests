// Compares the instructions about values with a model that works on plain names and values.
import printf
import ./helpers { migration_of }
import ./inventory { Inventory }
import ./tags { Tag }

type Name = x | y | z

// `text` is the value itself, and `written` is how a page has it.
table Value | text: Str | written: Str {
  word      | "1"       | "1"
  single    | "1"       | "'1'"
  double    | "1"       | `"1"`
  empty     | ""        | "''"
  phrase    | "it's #2" | `"it's #2"`
  equals    | "é=/p"    | "é=/p"
}

type Instruction =
  | rename(Name, Name)
  | name_value(Name)
  | change(Name, Value, Value)
  | add(Name, Value, is_default: Bool)
  | allow(Name, Value)
  | move(Name)

// A rule, as the model keeps it. Its names are in lower case.
type Model {
  renames: Map<Text, Text> = Map(),
  value_names: List<Text> = [],
  changes: Map<(Text, Text), Text> = Map(),
  additions: Map<Text, (Text, Bool)> = Map(),
  allowed: Map<Text, List<Text>> = Map(),
  text_name: Text? = none,
}

fn model_of(instructions: [Instruction]) -> Model {
  var model = Model {}, written = List<(Text, Text)>()
  for instruction in instructions {
    match instruction {
      :rename(from, to) => model.renames[from.name] = to.name
      :name_value(name) => model.value_names.push_unique(name.name)
      :change(name, from, to) => model.changes[(name.name, from.text)] = to.text
      :add(name, value, is_default) => model.additions[name.name] = (value.text, is_default)
      :allow(name, value) => model.allowed.get_or_insert(name.name, []).push(value.text)
      :move(name) => model.text_name = name.name
    }

    if instruction is :change(name, _, value) | :add(name, value, _) {
      written.push((name.name, value.text))
    }
  }

  // A rule has to allow what it writes.
  for (name, text) in written {
    if edit model.allowed.get(name) is some(texts) { texts.push(text) }
  }

  // The attribute that text moves to can only have a default.
  if model.text_name is some(target) {
    model.changes.retain((key, _) => key.0 != target)
    model.additions.retain((name, addition) => name != target or addition.1)
    model.allowed.retain((name, _) => name != target)
  }

  model
}

fn Model.rules(self) -> Text {
  var text = "[a]\nrename to b\nmay have unnamed values\nmay be a bare word\n"
  for name, values in @allowed { text += "allow values {name} \"{values.join("\" \"")}\"\n" }
  for name, (value, is_default) in @additions {
    text += "{if is_default { "default" } else { "set" }} attribute {name} to \"{value}\"\n"
  }

  for (name, from), to in @changes {
    text += "change attribute {name} from \"{from}\" to \"{to}\"\n"
  }

  if @text_name is some(name) { text += "move text to attribute {name}\n" }
  if not @value_names.is_empty() { text += "name values {@value_names.join(" ")}\n" }
  for from, to in @renames { text += "rename attribute {from} to {to}\n" }
  text
}

type Pair { name: Text?, text: Text }

// Returns none if the tag should be left alone. `moved` is the attribute that its text becomes.
fn Model.apply(self, before: [Pair], moved: Pair? = none) -> List<Pair>? {
  var after = List<Pair>()
  for at, pair in before {
    name: Text? = if pair.name is some(old_name) {
      @renames.get(old_name) else old_name
    } else {
      @value_names.get(before[..at].count(earlier => earlier.name is none))
    }

    after.push(Pair { name, text: @changes.get((name else "", pair.text)) else pair.text })
  }

  for at, pair in after {
    name = pair.name else continue
    if @additions.get(name) is some((text, false)) and text != pair.text { return none }
    if @allowed.get(name) is some(texts) and not texts.has(pair.text) { return none }
    for other in 0..at {
      if after[other].name == name and before[other].name != before[at].name { return none }
    }
  }

  if moved is some(new_pair) {
    if after.any(pair => pair.name == new_pair.name) { return none }
    after.push(new_pair)
  }

  for name, (text, _) in @additions {
    if not after.any(pair => pair.name == name) { after.push(Pair { name, text }) }
  }

  after
}

fn pairs_of(tag: Tag) -> List<Pair> {
  tag.attributes.map(attribute => Pair {
    name: attribute.key(),
    text: attribute.text().utf8_lossy(),
  })
}

type Written { name: Name?, value: Value, is_untidy: Bool }
type Attributes = List<Written> where it.size <= 4

fn Written.source(self) -> Text {
  name = @name else return " {@value.written}"
  if @is_untidy {
    "  {name.name.upper_ascii()} = {@value.written}"
  } else {
    " {name.name}={@value.written}"
  }
}

test "each tag reads back as the model says, and is listed as it's written" (
  instructions: List<Instruction>,
  generated: List<(Attributes, Bool)>,
) {
  model = model_of(instructions)
  lines = generated.map(((attributes, has_slash)) => {
    "[a{attributes.map(written => written.source()).join("")}{if has_slash { "/" } else { "" }}]"
  })

  page = lines.join("\n")
  done = migration_of(model.rules(), page)
  revised = done.revised.utf8_lossy()
  var changes = List<Text>()
  for index, (attributes, _) in generated {
    line = revised.lines()[index]
    before = attributes.map(written => Pair { name: written.name?.name, text: written.value.text })
    if model.apply(before) is some(after) {
      expect tags.find_all(line).map(pairs_of) == [after]
      changes.push("p:{index + 1}:1: {lines[index]} -> {line}")
    } else {
      expect line == lines[index]
    }
  }

  var listed = Inventory(lists_changes: true)
  listed.add_page("p", page, done)
  expect listed.change_lines() == changes
  expect listed.warnings().size == lines.size - changes.size
}

const fragments: List<Text> = [
  " ", " ", "\n", " x", " y=", "=", "1", "'1'", "\"it's #2\"", "''", "/", "é", "&amp;", "\"[1]\"",
]

type Picks = List<u8> where it.size <= 8

test "however oddly a tag is written, it reads back with what its rule gave it" (
  instructions: List<Instruction>,
  generated: List<Picks>,
) {
  model = model_of(instructions)
  for picks in generated {
    page = "[a {picks.map(pick => fragments[pick % fragments.size]).join("")}]"
    tag = tags.find_all(page)[0]
    revised = migration_of(model.rules(), page).revised
    if tag.kind is not :unreadable and model.apply(pairs_of(tag)) is some(after) {
      expect tags.find_all(revised).map(found => (found.kind, pairs_of(found)))
        == [(tag.kind, after)]
    } else {
      expect revised == page.bytes
    }
  }
}

table Piece | text: Str         | is_blank: Bool | can_move: Bool {
  space     | " "               | true           | true
  lines     | "\r\n\t"          | true           | true
  word      | "Dean's"          | false          | true
  odd_space | "\u{a0}"          | false          | true
  markup    | "<b>&quot;</b>"   | false          | true
  slash     | "x=/"             | false          | true
  prose     | "[1] [sic] [[c]]" | false          | false
  quote     | `"`               | false          | false
  bracket   | "(0, 1]"          | false          | false
  widget    | "[c id=1 /]"      | false          | false
}

type Pieces = List<Piece> where it.size <= 4

fn text_of(pieces: [Piece]) -> Text { pieces.map(piece => piece.text).join("") }

test "text moves as the model says, reads back, and isn't left on the page" (
  instructions: List<Instruction>,
  target: Name,
  generated: List<(Attributes, Pieces)>,
) {
  model = model_of(instructions + [Instruction.move(target)])
  openers = generated.map(((attributes, _)) => {
    "[a{attributes.map(written => written.source()).join("")}]"
  })

  parts = List.filled_by(generated.size, at => "{openers[at]}{text_of(generated[at].1)}[/a]")
  page = parts.join("|")
  done = migration_of(model.rules(), page)
  revised = done.revised.utf8_lossy()
  var changes = List<Text>()
  for index, (attributes, pieces) in generated {
    part = revised.split('|').get(index) else panic("each part is still there")
    before = attributes.map(written => Pair { name: written.name?.name, text: written.value.text })
    moved: Pair? = if pieces.find_where(piece => not piece.is_blank) is some(first) {
      last = pieces.find_last_where(piece => not piece.is_blank) else first
      Pair { name: target.name, text: text_of(pieces[first..last + 1]) }
    } else {
      none
    }

    if pieces.all(piece => piece.can_move) and model.apply(before, moved) is some(after) {
      found = tags.find_all(part)
      expect found.map(tag => (tag.kind, pairs_of(tag))) == [(tags.Kind.self_closing, after)]
      written = found[0].written().utf8_lossy()
      expect part == if moved is none { written + text_of(pieces) } else { written }
      changes.push(printf.replace_control_chars("{openers[index]} -> {written}"))
    } else {
      expect part == parts[index]
    }
  }

  var listed = Inventory(lists_changes: true)
  listed.add_page("p", page, done)
  expect listed.change_lines().map(line => "{line.cut(' ').1 else ""}") == changes
  expect listed.warnings().size == parts.size - changes.size
}
