fn kinds(page: Str) -> Text {
  find_all(page).map(tag => "{tag.kind.name} {tag.name}").join(", ")
}

fn attributes(page: Str) -> List<Text> {
  find_all(page)[0].attributes.map(found => "{found.name else ""}|{found.value.utf8_lossy()}")
}

test "each kind of tag" {
  expect kinds("[a]x[/a ] [staff-card/] [b id=7/]")
    == "opening a, closing a, self_closing staff-card, self_closing b"
}

test "attributes are quoted, bare or unnamed" {
  expect attributes(`[a one="x y" Two = 'it"s' url=/a/b?c=d open "last one" none=""]`)
    == [`one|="x y"`, `Two| = 'it"s'`, "url|=/a/b?c=d", "|open", `|"last one"`, `none|=""`]
}

test "a named value may hold pairs of brackets, but a quotation hides no tags" {
  expect kinds(`[tab title="Fees [new]"]`) == "opening tab"
  expect kinds(each(`[tab title="Fees new]"]`, `[tab title="Fees [new"]`)) == "unreadable tab"
  expect kinds(`[see "the [b]fees[/b]" page]`) == "unreadable see, opening b, closing b"
}

test "brackets that aren't written like a tag" {
  expect kinds("[1] [] [ a] […] [a, b] [note: x] [/] [/a b] [[tab]] [[b id=1 /]] [a") == ""
}

test "a damaged tag is unreadable, and hides nothing after it" {
  damaged =
    each(`[a b="c]`, "[a b=]", "[a b=“c d”]", `[a b="c"d=e]`, "[a=b]", "[a&nbsp;b=c]", "[a ")
  expect kinds("{damaged}[/a]") == "unreadable a, closing a"
}

test "an unfinished quote isn't finished by one that comes after its tag" {
  expect kinds("[icon name='x] [staff id=1] [the students' union]")
    == "unreadable icon, opening staff, unreadable the"
  expect kinds(`[tab title="Fees]a[/tab] [tab title=Dates"]b[/tab]`)
    == "unreadable tab, closing tab, unreadable tab, closing tab"
}

test "a word processor's quotes and spaces make a tag unreadable" {
  quote = each("“", "”", "‘", "’", "„", "&quot;", "&#8220;", "&#8221;")
  expect kinds("[a b={quote}c d{quote}]") == "unreadable a"
  expect kinds("[a\u{a0}b=c]") == "unreadable a"
}

test "an editor's damage is seen in an old page, in entities, and between attributes" {
  page: List<u8> = each(
    concat(["[link title=&ldquo;Try url=b&rdquo;]"]),
    concat(["[link title=".bytes, [0x93], "Try url=b".bytes, [0x94], "]".bytes]),
    concat(["[notice type=a\u{a0}color=red]"]),
    concat(["[staff".bytes, [0xa0], "id=1]".bytes]),
    concat(["[staff<br />\nid=1]"]),
  )

  expect find_all(page).map(tag => tag.kind) == [:unreadable]
}

table Special  | char: Char | entity: Str      | windows_byte: u8? {
  left_double  | '“'        | "ldquo"          | 0x93
  right_double | '”'        | "rdquo"          | 0x94
  left_single  | '‘'        | "lsquo"          | 0x91
  right_single | '’'        | "rsquo"          | 0x92
  low_double   | '„'        | "bdquo"          | 0x84
  low_single   | '‚'        | "sbquo"          | 0x82
  left_angle   | '«'        | "laquo"          | 0xab
  right_angle  | '»'        | "raquo"          | 0xbb
  prime        | '′'        | "prime"          | none
  double_prime | '\u{2033}' | "Prime"          | none
  no_break     | '\u{a0}'   | "nbsp"           | 0xa0
  thin         | '\u{2009}' | "thinsp"         | none
  zero_width   | '\u{200b}' | "ZeroWidthSpace" | none
  accent       | 'à'        | "agrave"         | 0xe0
  dash         | '–'        | "ndash"          | 0x96
}

// Each way that a page in UTF-8 or Windows-1252 can hold the character.
fn spellings(special: Special) -> List<List<u8>> {
  code = Int(special.char)
  var all = ["{special.char}", "&{special.entity};", "&#{code};", "&#x{code.hex(4)};"].map(
    text => copy text.bytes
  )
  if special.windows_byte is some(byte) { all.push([byte]) }
  all
}

fn kind_around(before: Str, middle: [u8], after: Str) -> Kind? {
  find_all(concat([before.bytes, middle, after.bytes])).first()?.kind
}

test "however it's written, an odd quote or space damages a tag, and other text doesn't" {
  special = each(Special.all)
  is_space = special is :no_break | :thin | :zero_width
  at_start: Kind = if special is :accent | :dash { :opening } else { :unreadable }
  inside: Kind = if is_space { :unreadable } else { :opening }
  for written in spellings(special) {
    expect kind_around("[a b=", written, "c d=e]") == at_start
    expect kind_around("[a b=c ", written, "d=e]") == at_start
    expect kind_around("[a b=c", written, "d=e]") == inside
    expect kind_around("[a", written, "b=c]") == if is_space { some(Kind.unreadable) } else { none }
    expect kind_around(`[a b="`, written, `"]`) == :opening
  }
}

const fragments: List<Text> = [
  "[a",
  "[/a",
  "[b c=",
  "]",
  "/]",
  " ",
  "\r\n",
  " d",
  "=",
  `"`,
  "'",
  `"e ]"`,
  "é",
  "[",
]

test "a tag is written exactly as it was read" (picks: List<u8>) {
  page = picks.map(pick => fragments[pick % fragments.size]).join("")
  var done = 0
  for tag in find_all(page) {
    expect done <= tag.span.start
    expect tag.written() == page.bytes[tag.span.start..tag.span.end]
    done = tag.span.end
  }
}

table Neighbor | text: Str             | name: Str {
  word         | " the students' "     | ""
  inches       | ` 6" `                | ""
  bracket      | "]"                   | ""
  phrase       | "[b students' union]" | "b"
  size         | `[c x=6"]`            | "c"
  quoted       | `[d x="[1] y" z='']`  | "d"
  closer       | "[/a]"                | "a"
}

test "a tag with an unfinished quote is damaged, and hides no tag" (after: List<Neighbor>) {
  damaged = "[a {each("", "x=")}{each(`"`, "'")}{each("Fees]", "Fees [new]]", "Fees /]")}"
  found = find_all(damaged + " " + after.map(neighbor => neighbor.text).join(" "))
  expect found[0].kind is :unreadable
  expect found.filter(tag => tag.span.start > damaged.size).map(tag => tag.name[..])
    == after.map(neighbor => neighbor.name).filter(name => not name.is_empty())
}

test "a backslash before ] makes no tag of a word, and only HTML's tags are damaged by one" {
  expect find_all(each(`\[toc\]`, `\[/note\]`), :markdown).is_empty()
  expect kinds(`\[a b="c"\]`) == "unreadable a"
}
