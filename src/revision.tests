import ./rules_file
import ./shortcodes

// Applies the instructions to a page that's one [a] shortcode. Returns the page, or what's lost.
fn revised(instructions: Str, page: Str) -> Text {
  rules = rules_file.parse("[a]\n{instructions}")
  rule = rules.get("a") else panic("it was just declared")
  shortcode = shortcodes.find_all(page, :html)[0]
  content = page.bytes[shortcode.content().start..shortcode.content().end]
  revision = revise(rule, shortcode, content, has_fence: false) catch loss { return loss.message() }

  opener = revision.opener?.written() else []
  closer = revision.closer?.written() else []
  concat([opener, if revision.moves_text { content[..0] } else { content }, closer]).utf8_lossy()
}

test "renaming changes only names" {
  expect revised("rename to b\nrename attribute x to y", "[a  X = 'x'\n z=\"é\" x ]a x[/a ]")
    == "[b  y = 'x'\n z=\"é\" x ]a x[/b ]"
}

test "attributes are renamed all at once, so two can trade names" {
  expect revised("rename attribute x to y\nrename attribute y to x", "[a x=1 y=2]") == "[a y=1 x=2]"
}

test "a renamed attribute can't hide another" {
  message = "its rule would give two attributes the name y, and lose one"
  expect revised("rename attribute x to y", each("[a x=1 y=2]", "[a Y=2 x=1]")) == message
  expect revised("rename attribute x to y\nrename attribute z to Y", "[a x=1 z=2]") == message
  expect revised("rename attribute x to y", "[a x=1 x=2]") == "[a y=1 y=2]"
}

test "unwrapping keeps the text, and has no place for an attribute" {
  expect revised("unwrap", "[a] text [/a]") == " text "
  expect revised("unwrap", `[a x=""]text[/a]`) == `its rule would lose x=""`
  expect revised("unwrap", "[a wide]text[/a]") == "its rule would lose wide"
}

test "the new tag may allow only some attributes" {
  instructions = "rename attribute x to y\nallow attributes y z"
  expect revised(instructions, "[a x=1 Z=2]") == "[a y=1 Z=2]"
  expect revised(instructions, "[a x=1 w=2]") == "its rule would lose w=2"
  expect revised(instructions, "[a x=1 z]") == "its rule would lose z"
  expect revised("allow no attributes", "[a x=1]") == "its rule would lose x=1"
}

test "the new tag may have no place for text" {
  expect revised("allow no text", "[a x=1]\n[/a]") == "[a x=1]\n"
  expect revised("allow no text", "[a]{each("Dean", "&nbsp;", "\u{a0}", "[b /]")}[/a]")
    == "its rule would lose the text that it encloses"
}

test "unnamed values are named in order, and keep their bytes" {
  expect revised("name values Id size", "[a x=1  'y 8'\n=big loud]")
    == "[a x=1  Id='y 8'\nsize==big loud]"
  expect revised("name values id size", "[a x7 size=big]") == "[a id=x7 size=big]"
}

test "values are named after renaming, and can't hide another attribute" {
  instructions = "name values id\nrename attribute id to x\nrename attribute v to id"
  expect revised(instructions, "[a 1 id=2]") == "[a id=1 x=2]"

  message = "its rule would give two attributes the name id, and lose one"
  expect revised(instructions, "[a 1 v=2]") == message
  expect revised("name values Id", each("[a 1 ID=1]", "[a id=2 1]")) == message
}

test "a value is allowed by the name that it's given" {
  instructions = "name values id\nallow attributes id"
  expect revised(instructions, "[a x7]") == "[a id=x7]"
  expect revised(instructions, "[a x7 loud]") == "its rule would lose loud"
}

test "a changed value keeps its spacing, and its quotes if they can hold it" {
  (before, text, after) = each(
    ("=1", "a-B_2", "=a-B_2"),
    ("=1", "", `=""`),
    (" = 1", "a.b", ` = "a.b"`),
    ("=1", "é", `="é"`),
    ("\n=\t'1'", "a b", "\n=\t'a b'"),
    ("='1'", "", "=''"),
    ("='1'", "it's", `="it's"`),
    (`="1"`, "a", `="a"`),
  )

  expect revised("change attribute x from \"1\" to \"{text}\"", "[a X{before} y=1]")
    == "[a X{after} y=1]"
}

test "a value is matched byte for byte, apart from its quotes, wherever it occurs" {
  instructions = `change attribute x from "a&b" to "c"`
  expect revised(instructions, `[a x=a&b x='a&b' x="a&b"]`) == `[a x=c x='c' x="c"]`

  others = `[a x=A&b x=a&amp;b x=" a&b" x="'a&b'" x==a&b a&b]`
  expect revised(instructions, others) == others
}

test "additions go after the last attribute or the name, in the rule's order" {
  instructions = "default attribute Z to \"\"\nset attribute y to \"it's\""
  expect revised(instructions, "[a\n]b[/a]") == "[a Z=\"\" y=\"it's\"\n]b[/a]"
  expect revised(instructions, "[a x=1 y/]") == `[a x=1 y Z="" y="it's"/]`
}

test "a default keeps any value, and setting one overwrites none" {
  expect revised(`default attribute x to "1"`, `[a X=2 x=""]`) == `[a X=2 x=""]`
  expect revised(`set attribute x to "1"`, "[a X='1' x=1]") == "[a X='1' x=1]"
  expect revised(`set attribute x to "1"`, "[a x=1 X = '2']") == "its rule would lose X = '2'"
}

test "a value is set after it's named and changed" {
  instructions = "set attribute x to \"1\"\nchange attribute x from \"one\" to \"1\"\nname values x"
  expect revised(instructions, "[a one]") == "[a x=1]"
  expect revised(instructions, "[a two]") == "its rule would lose two"
}

test "the new tag may allow only some values" {
  instructions = `allow values X "1" ""`
  expect revised(instructions, "[a x=1 X='' y=2 2]") == "[a x=1 X='' y=2 2]"
  expect revised(instructions, "[a y=2]") == "[a y=2]"
  expect revised(instructions, "[a x=1 x=2]") == "its rule would lose x=2"
}

test "the first lost attribute is reported, before a shared name, and that before lost text" {
  instructions = """
    allow no text
    name values w
    allow attributes w x y
    allow values x "1"
    set attribute y to "1"
    """

  lost = each("x=2 y=2 z=2", "y=2 z=2 x=2", "z=2 x=2 y=2")
  expect revised(instructions, "[a 1 w=2 {lost}]b[/a]") == "its rule would lose {lost[..3]}"
  expect revised(instructions, "[a 1 w=2]b[/a]")
    == "its rule would give two attributes the name w, and lose one"
}

test "text moves byte for byte, without the whitespace at its ends" {
  text = each("b", "it's  “é”\r\n&quot; <i>\\", "\u{a0}b&nbsp;", "\u{b}", "/")
  space = each("", " \t\r\n\u{c}")
  expect revised("move text to attribute Y", "[a x=1\n]{space}{text}{space}[/a]")
    == "[a x=1 Y=\"{text}\"\n]"
}

test "moved text takes the place of its default, in any case" {
  instructions = "default attribute Y to \"c\"\nmove text to attribute y"
  expect revised(instructions, "[a]b[/a]") == `[a y="b"]`
  expect revised(instructions, "[a] [/a]") == `[a Y="c"] `
}

test "moved text can't hide an attribute" {
  instructions = "move text to attribute Y\nrename attribute x to y\nname values y"
  expect revised(instructions, "[a {each("y=1", "Y=b", "y=''", "x=1", "1")}]b[/a]")
    == "its rule would give two attributes the name y, and lose one"
  expect revised("move text to attribute y\nrename attribute y to x", "[a y=1]b[/a]")
    == `[a x=1 y="b"]`
}

test "text doesn't move if it wouldn't read back" {
  text = each(`Say "yes"`, `b" x="1`, `<img src="b">`, "1]", "[ 1", "] [")
  expect revised("move text to attribute y", "[a]{text}[/a]")
    == "its rule would lose the text that it encloses"
}
