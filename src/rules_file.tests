test "every instruction" {
  rules = parse("""
    # Retired in spring
    [staff]
    rename to person  # the new card
    rename attribute NetID to userId
    allow attributes userId photo
    allow no text
    group 2 or more in people
    may stand alone
    may have unnamed values
    may be a bare word

    [center]
      unwrap
    [tab]
    allow no attributes
    group in tabs
    [sitemap]
    """)

  expect rules.keys() == ["staff", "center", "tab", "sitemap"]
  expect rules.get("staff") == Rule {
    new_name: "person",
    attribute_renames: Map.of_pairs([("netid", "userId")]),
    allowed_attributes: ["userid", "photo"],
    allows_text: false,
    grouping: Grouping { container: "people", min_size: 2 },
    may_stand_alone: true,
    may_have_unnamed_values: true,
    may_be_bare_word: true,
  }

  expect rules.get("center") == Rule { unwraps: true }
  expect rules.get("tab")
    == Rule { allowed_attributes: [], grouping: Grouping { container: "tabs" } }
  expect rules.get("sitemap") == Rule {}
}

test "a rule that unwraps may be for a bare word too" {
  expect parse("[gap]\nunwrap\nmay be a bare word").get("gap")
    == Rule { unwraps: true, may_be_bare_word: true }
}

test "a file that was saved on Windows" {
  expect parse("\u{feff}[a]\r\nunwrap\r\n") == parse("[a]\nunwrap")
}

fn expect_last_line(text: Str, mistake: Mistake) {
  expect parse(text) fails InvalidLine { .. }
  _ = parse(text) catch e {
    expect e == InvalidLine { number: text.lines().size, mistake }
  }
}

test "each mistake is reported with its line" {
  expect_last_line("\nunwrap", :no_heading)
  expect_last_line("[a]\ndrop attribute b", :unknown_instruction)
  expect_last_line(
    each("[]", "[12]", "[-a]", "[a]\nrename to [b]", "[a]\ngroup in b/"),
    :bad_tag_name,
  )
  expect_last_line("[a]\nallow attributes b, c", :bad_attribute_name)
  expect_last_line(
    "[a]\ngroup {each("0", "-1", "99999999999999999999")} or more in b",
    :bad_group_size,
  )
  expect_last_line("[a]\n[b]\n[a]", :repeated_heading)
  expect_last_line("[a]\nrename to b\nrename to c", :conflict)
  expect_last_line("[a]\nrename attribute b to c\nrename attribute B to d", :conflict)
}

test "a rule that makes no sense as a whole is reported at its heading" {
  expect parse("[a]\ngroup in b\nunwrap") fails InvalidLine {
    number: 1,
    mistake: :unwrap_with_change,
  }

  expect parse("\n[a]\ngroup in b\nrename to b") fails InvalidLine {
    number: 2,
    mistake: :own_container,
  }
}

test "a rule that unwraps can't change the tag too" {
  change = each(
    "rename to b",
    "rename attribute x to y",
    "allow attributes x",
    "allow no attributes",
    "allow no text",
  )
  expect parse("[a]\nunwrap\n{change}") fails InvalidLine {
    number: 1,
    mistake: :unwrap_with_change,
  }
}

test "the order of a rule's lines doesn't matter" {
  expect parse("[a]\ngroup in a\nrename to b") == parse("[a]\nrename to b\ngroup in a")
}

test "pages and rules agree on which words are names" {
  characters = ["", "a", "Z", "3", "_", "-", ":", "é"]
  word = each(characters) + each(characters) + each(characters)
  is_name = (word.has('a') or word.has('Z'))
    and not (word.starts_with("-") or word.has(':') or word.contains("é"))

  found = tags.find_all("[{word} id=1] [/{word}] [{word}/]").map(tag => tag.name)
  expect found == if is_name { [word, word, word] } else { List<Text>() }

  for text in ["[{word}]", "[b]\nrename to {word}", "[b]\ngroup in {word}"] {
    expect ({
      _ = parse(text)
      true
    } catch _ {
      false
    }) == is_name
  }
}

test "values are named once, and each differently" {
  expect parse("[a]\nname values Id size").get("a") == Rule { value_names: ["Id", "size"] }
  expect_last_line("[a]\nname values", :unknown_instruction)
  expect_last_line("[a]\nname values b, c", :bad_attribute_name)
  expect_last_line("[a]\nname values b\nname values c", :conflict)
  expect_last_line("[a]\nname values b c B", :repeated_name)
}

test "a rule that unwraps can't have an instruction about values" {
  instruction = each(
    "name values x",
    `change attribute x from "1" to "2"`,
    `set attribute x to "1"`,
    `default attribute x to "1"`,
    `allow values x "1"`,
  )
  expect parse(each("[a]\nunwrap\n{instruction}", "[a]\n{instruction}\nunwrap")) fails InvalidLine {
    number: 1,
    mistake: :unwrap_with_values,
  }
}

test "a value may be empty or hold spaces and #, and a comment may hold quotes" {
  text = each("", " ", "a  b\t", "#1 # é", "it's", `\`, "to")
  comment = each("", "#", ` # a "quote`)
  rules = parse("[a]\nchange attribute X from \"{text}\" to \"{text}\"{comment}")
  expect rules.get("a")?.value_changes.get("x")?.get(text.bytes)?.utf8() == text
}

test "a value needs double quotes, and can't hold one or a bracket" {
  word =
    each("b", "'b'", `"`, `"b`, `b"`, `"b # c`, `"b"c`, `"b""c"`, `"b\"c"`, `"["`, `"]"`, `"[1]"`)
  expect_last_line("[a]\nchange attribute x from \"a\" to {word}", :bad_value)
}

test "an attribute's value can't be changed in two ways" {
  first = "[a]\nchange attribute x from \"a\" to \"b\"\n"
  expect_last_line(first + `change attribute X from "a" to "b"`, :conflict)
  _ = parse(
    first + each(`change attribute x from "A" to "b"`, `change attribute y from "a" to "b"`)
  )
}

test "an attribute is set or given a default only once" {
  first = "{each("set", "default")} attribute x to \"a\""
  expect_last_line("[a]\n{first}\n{each("set", "default")} attribute X to \"a\"", :conflict)
}

test "an attribute has one list of allowed values, which isn't empty" {
  expect_last_line("[a]\nallow values x \"a\"\nallow values X \"b\"", :conflict)
  expect_last_line("[a]\nallow values x", :unknown_instruction)
  expect_last_line("[a]\nallow values x \"a\", \"b\"", :bad_value)
}

test "a rule can't write what it doesn't allow" {
  adds = "{each("set", "default")} attribute X to \"b\""
  changes = `change attribute X from "a" to "b"`
  (writes, allows, forbids, mistake) = each(
    ("name values y X", "allow attributes x y", "allow attributes y", Mistake.forbidden_name),
    (adds[..], "allow attributes x", "allow attributes y", Mistake.forbidden_name),
    (adds[..], `allow values y "a"`, "allow no attributes", Mistake.forbidden_name),
    (adds[..], `allow values x "a" "b"`, `allow values x "B"`, Mistake.forbidden_value),
    (changes, `allow values x "b"`, `allow values x "a"`, Mistake.forbidden_value),
  )

  _ = parse("[a]\n{writes}\n{allows}")
  text = each("[a]\n{writes}\n{forbids}", "[a]\n{forbids}\n{writes}")
  expect parse(text) fails InvalidLine { number: 1, .. }
  _ = parse(text) catch e { expect e.mistake == mistake }
}

test "text is moved once, which implies only that none is allowed" {
  move = "move text to attribute fullName"
  text = each(move, "allow no text\n{move}", "{move}\nallow no text")
  expect parse("[a]\n{text}").get("a") == Rule { allows_text: false, text_attribute: "fullName" }
  expect_last_line("[a]\n{move}\nmove text to attribute {each("fullName", "b")}", :conflict)
  expect_last_line("[a]\nmove text to attribute \"b\"", :bad_attribute_name)
  expect_last_line("[a]\nmove text to {each("b", "attribute b c")}", :unknown_instruction)
}

test "a rule can't move text to an attribute that it forbids, or whose values it decides" {
  (other, mistake) = each(
    ("unwrap", Mistake.unwrap_with_move),
    ("allow attributes y", Mistake.forbidden_name),
    ("allow no attributes", Mistake.forbidden_name),
    (`set attribute xY to "1"`, Mistake.move_with_values),
    (`change attribute xY from "1" to "2"`, Mistake.move_with_values),
    (`allow values xY "1"`, Mistake.move_with_values),
  )

  move = "move text to attribute Xy"
  text = each("[a]\n{move}\n{other}", "[a]\n{other}\n{move}")
  expect parse(text) fails InvalidLine { number: 1, .. }
  _ = parse(text) catch e { expect e.mistake == mistake }
}

test "a rule that moves text can have a default for it, and decide other attributes' values" {
  other = each(
    "allow attributes xY",
    `default attribute xY to "1"`,
    `set attribute y to "1"`,
    `change attribute y from "1" to "2"`,
    `allow values y "1"`,
  )

  _ = parse("[a]\nmove text to attribute Xy\n{other}")
}

test "a renamed or changed attribute needn't be allowed" {
  _ = parse("[a]\nrename attribute a to b\nallow attributes a")
  _ = parse("[a]\nchange attribute b from \"1\" to \"2\"\nallow attributes a")
}
