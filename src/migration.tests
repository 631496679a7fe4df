import ./helpers { migrated, migration_of }
import ./inventory { Inventory }
import ./rules_file

const site_rules = """
  [notice]
  rename to callout
  rename attribute type to tone
  [center]
  unwrap
  [staff]
  rename to person
  allow no text
  """

test "nested shortcodes are rewritten, and the prose around them isn't" {
  expect migrated(
    site_rules,
    "[1] [center][notice type=a]Its [sic]\r\n[/notice][/center] [notice how]]",
  ) == "[1] [callout tone=a]Its [sic]\r\n[/callout] [notice how]]"
}

test "a tag that's left alone doesn't hold back the ones inside it" {
  expect migrated(site_rules, "[center x=1][notice]a[/notice][/center]")
    == "[center x=1][callout]a[/callout][/center]"
}

test "a tag that's in code, damaged or overlapping is left alone, and the next is rewritten" {
  doubtful = each(
    "<code>[notice]a[/notice]</code>",
    "[center]a<!-- [/center] -->",
    "[notice type=“a”]b[/notice]",
    "[/center]",
    "[center][notice]a[/center][/notice]",
  )

  expect migrated(site_rules, "{doubtful} [staff id=1]") == "{doubtful} [person id=1]"
}

test "a tag is left alone if a look-alike may have taken its closing tag" {
  page = each(
    "[tab title=a]Type <code>[tab]</code> here[/tab]",
    "[staff id=1]<!-- [staff id=2] -->Dean[/staff]",
    "[staff id=1]Ask the [staff] here[/staff]",
    "[staff id=1]Ask [staff id=“2” /] here[/staff]",
    "[tab id=1][tab id=2]Type <code>[/tab]</code>[/tab][/tab]",
  )

  rules = "[tab]\nrename to panel\ngroup in tabs\n[staff]\nrename to person\nmay stand alone"
  expect migrated(rules, page) == page
}

test "a word in prose isn't rewritten for having the closing tag of a tag that ends in a path" {
  page = each(
    "Use this [link]: [link url=/fees/]Fees[/link]",
    "[link url=/fees/]See this [link] here[/link]",
  )

  expect migrated("[link]\nrename to a", page) == page
}

test "a tag gets one rule, and not the rule for its new name too" {
  expect migrated("[a]\nrename to b\n[b]\nrename to a", "[a][b]x[/b][/a]") == "[b][a]x[/a][/b]"
}

test "a tag gets a slash if it loses its closing tag, or could take another's" {
  expect migrated(site_rules, "[staff id=1]") == "[person id=1]"
  expect migrated(site_rules, "[staff id=1\n] [/staff]") == "[person id=1\n/] "
  expect migrated(site_rules, "[person][staff id=1]x[/person]")
    == "[person][person id=1 /]x[/person]"
  expect migrated(site_rules, "[staff id=1]x[/person]") == "[person id=1 /]x[/person]"
}

test "a tag is left alone if its new closing tag could go to another" {
  page = each(
    "[notice]a [callout] b[/notice]",
    "[callout] [notice]a[/notice]",
    "[notice][/callout][/notice]",
  )
  expect migrated(site_rules, page) == page
  expect migration_of(site_rules, page).findings
    .any(found => found.verdict is :doubted(:name_clash))
}

test "a tag that comes after the new closing tag can't take it" {
  expect migrated(site_rules, "[notice]a[/notice][callout]") == "[callout]a[/callout][callout]"
}

test "a tag isn't grouped if its container's closing tag could go to another" {
  page = "[tab]See the [tabs] above[/tab]"
  expect migrated("[tab]\ngroup in tabs", page) == page
}

test "a tag that's held back can hold back another" {
  page = "[c] [a]See [b id=1] here[/a]"
  expect migrated("[a]\nrename to b\n[b]\nrename to d\ngroup in c", page) == page
}

test "a bare word keeps its name, and isn't given another tag's new closing tag" {
  rules = "[a]\nrename to b\n[b]\nrename to c"
  page = each("[a]See [b] here[/a]", "See [b] and [a]this[/a]")
  expect migrated(rules, page) == page
}

test "a container can take over the name of the tags that it gathers" {
  rules = "[staff]\nrename to person\ngroup in staff"
  expect migrated(rules, "[staff id=1] [staff id=2]")
    == "[staff][person id=1] [person id=2][/staff]"
}

test "a tag that's renamed doesn't take a new container's closing tag" {
  rules = "[a]\nrename to tabs\n[tab]\ngroup in tabs"
  expect migrated(rules, "[tab][a id=1][/tab]") == "[tabs][tab][tabs id=1 /][/tab][/tabs]"
}

test "a bracket in prose doesn't become part of a tag or an escape" {
  page = each("[[u]notice[/u] x=1]", "[no[u]tice[/u] x=1]", "[[a x=1]é[/a][u]][/u]")
  expect migrated("[u]\nunwrap", page) == page
  expect migrated("[tab]\ngroup in tabs", "[[tab/] [tab/]]") == "[[tab/] [tabs][tab/][/tabs]]"
}

test "removing either tag of a pair doesn't finish a bracket beside it" {
  page = each("[/[u]notice[/u] ]", "[u][no[/u]tice x=1]", "[u][notice x=1[/u]]")
  expect migrated("[u]\nunwrap", page) == page
}

const tangled_rules = "[a]\nrename to b\ngroup in c\n[b]\nrename to c\nallow no text\n[c]\nrename to a\nallow no attributes\n[u]\nunwrap"

const fragments: List<Text> = [
  "[a]", "[a x=1]", "[/a]", "[a/]", "[b x=1]", "[/b]", "[c]", "[c x=1]", "[/c]", "[u]", "[/u]",
  "[a x=]", "[a x=1]é[/a]", "[u]é[/u]", " ", "é", "[", "]", "<!--", "-->",
]

// How many of the page's accented letters each pair of tags encloses, for those that enclose any.
fn enclosed_letters(page: [u8], spans: [Span]) -> List<Int> {
  spans
    .map(span => page[span.start..span.end].find_all_bytes("é").size)
    .filter(count => count > 0)
    .sorted()
}

test "on a tangled page, the revised tags enclose what the old ones did" (picks: List<u8>) {
  page = picks.map(pick => fragments[pick % fragments.size]).join("")
  rules = each(tangled_rules, tangled_rules.replace("]\n", "]\nmay be a bare word\n"))
  done = migration_of(rules, page)
  kept = done.findings
    .filter(found => found.closing_name() is not none)
    .map(found => found.shortcode.span())
  added = done.groups.map(group => group.span())
  reread = shortcodes.find_all(done.revised, :html).map(shortcode => shortcode.span())
  expect enclosed_letters(done.revised, reread) == enclosed_letters(page, kept + added)
  expect done.revised.find_all_bytes(" x=1").size == page.count(" x=1")

  // No tag is made from prose, or hidden in an escape.
  unwrapped =
    done.findings.count(found => found.verdict is :accepted(revised) and revised.opener is none)
  expect reread.size == done.findings.size - unwrapped + added.size
}

table Line  | text: Str                | is_bare: Bool {
  word      | "[a]"                    | true
  spaced    | " [a ]"                  | true
  sentence  | "All the [a] were kind." | true
  link_text | "<a href=x>[a]</a>"      | true
  enclosed  | "[u]See [a] here[/u]"    | true
  subscript | "items[a]"               | true
  code      | "<code>[a]</code>"       | true
  attribute | "[a x=1]"                | false
  value     | "[a x]"                  | false
  slash     | "[a /]"                  | false
  pair      | "[a]text[/a]"            | false
}

test "whatever else its rule says, a bare word is kept and reported" (lines: List<Line>) {
  action = each("", "rename to b", "unwrap", "group in c", "rename to b\nallow no text")
  permission = each("", "may stand alone", "may have unnamed values")
  page = lines.map(line => line.text).join("\n")
  done = migration_of("[u]\nunwrap\n[a]\n{action}\n{permission}", page)
  var listed = Inventory()
  listed.add_page("p", page, done)

  revised = done.revised.utf8_lossy()
  needs_closing = (lines.has(:pair) or action == "unwrap") and permission != "may stand alone"
  for index, line in lines {
    if not line.is_bare { continue }
    expect revised.lines()[index] == if line is :enclosed { "See [a] here" } else { line.text }

    reason = match line {
      :code => "it's in an HTML comment or in code"
      :subscript => "it may be prose"
      else => if needs_closing { "it's either prose or never closed" } else { "it may be prose" }
    }

    expect listed.warnings().any(warning => {
      warning.starts_with("p:{index + 1}:") and warning.ends_with("left [a] alone: {reason}")
    })
  }
}

// Each has the brackets in it that are no part of a whole tag.
table Filler | text: Str         | brackets: Str {
  words      | " id=1 "          | ""
  line_break | "\n\n"            | ""
  unfinished | " [map “x "       | "["
  left       | " [ "             | "["
  right      | " ] "             | "]"
  footnote   | " [1] "           | "[]"
  doubled    | " [[b]] "         | "[]"
  damaged    | " [b x=“1”] "     | "[]"
  word       | " [sic] "         | ""
  widget     | " [b x='[1]' /] " | ""
  pair       | " [b]x[/b] "      | ""
  stray      | " [/c] "          | ""
  unwrapped  | " [v]x[/v] "      | ""
}

fn text_of(fillers: [Filler]) -> Text { fillers.map(filler => filler.text).join("") }

fn is_between(before: [Filler], after: [Filler]) -> Bool {
  before.map(filler => filler.brackets).join("").ends_with("[")
    and after.map(filler => filler.brackets).join("").starts_with("]")
}

test "a shortcode is unwrapped unless one of its tags is between brackets" (
  before: List<Filler>,
  inside: List<Filler>,
  after: List<Filler>,
) {
  page = "{text_of(before)}[u]{text_of(inside)}[/u]{text_of(after)}"
  done = migration_of("[u]\nunwrap\n[v]\nunwrap", page)
  finding = done.findings.first_where(found => found.shortcode.tag.name == "u")
    else panic("the page has one")
  if is_between(before, inside + after) or is_between(before + inside, after) {
    expect finding.verdict is :doubted(:beside_bracket)
  } else {
    expect finding.verdict is :accepted(_)
  }
}

test "a tag between brackets can be renamed or grouped, but not removed" {
  rules = "[a]\nrename to b\ngroup in c\n[u]\nunwrap"
  expect migrated(rules, "[map [a /] [u /] id=1]") == "[map [c][b /][/c] [u /] id=1]"
}

const link_rules = """
  [link]
  rename to url
  name values id
  change attribute id from "5" to "50"
  change attribute id from "6" to "it's"
  default attribute lang to "en"
  allow values lang "en" "cy"
  allow no text
  """

// `opens` says whether what follows is inside an HTML tag, if this piece decides that.
table Piece  | text: Str                   | opens: Bool? | gains_quotes: Bool {
  element    | ` <a href="`                | true         | false
  capital    | " <P"                       | true         | false
  tag_end    | `"> `                       | false        | false
  closing    | " </a "                     | false        | false
  less       | " 1 < 2 "                   | false        | false
  touching   | " <"                        | false        | false
  accented   | " <é "                      | false        | false
  in_value   | "[b x='<i' /]"              | true         | false
  words      | " a\n\nb "                  | none         | false
  added      | "[link /]"                  | none         | true
  requoted   | "[link id='6' lang=cy /]"   | none         | true
  quoted     | "[link id=6 lang=cy x=> /]" | false        | true
  unquoted   | "[link id=5 lang=cy /]"     | none         | false
  had_quotes | `[link "6" lang=cy /]`      | none         | false
}

test "a tag is left alone just if it would gain double quotes in an HTML tag" (
  pieces: List<Piece>,
) {
  done = migration_of(link_rules, pieces.map(piece => piece.text).join(""))
  var is_inside = false, held = List<Bool>()
  for piece in pieces {
    if piece.text.starts_with("[link") { held.push(is_inside and piece.gains_quotes) }
    is_inside = piece.opens else is_inside
  }

  links = done.findings.filter(found => found.shortcode.tag.name == "link")
  expect links.map(found => found.verdict is :doubted(:quotes_in_html)) == held
  expect links.map(found => found.verdict is not :accepted(_)) == held
}

test "a doubt or a loss is reported before new quotes are" {
  (tag, reason) = each(
    ("[link]", "it may be prose"),
    ("[link 1 id=2]", "it may be prose"),
    ("[link lang=fr id=6]", "its rule would lose lang=fr"),
    ("[link id=2 1]", "its rule would give two attributes the name id, and lose one"),
    ("[link]a[/link]", "its rule would lose the text that it encloses"),
  )

  page = "<a href=\"{tag}\">"
  var listed = Inventory()
  listed.add_page("p", page, migration_of(link_rules, page))
  expect listed.warnings() == ["p:1:10: left [link] alone: {reason}"]
}

test "a tag that's left alone for its quotes doesn't take another's new closing tag" {
  page = `[old]<a href="[link id=5]">[/old]`
  expect migrated("{link_rules}\n[old]\nrename to link", page) == page
}

const button_rules = "[button]\nmove text to attribute label\n[u]\nunwrap\n[i]\nrename to em"

test "moved text leaves the page, and whitespace with no text stays" {
  expect migrated(button_rules, "a [button]\n b \n[/button] c") == `a [button label="b" /] c`
  expect migrated(button_rules, "a[button] [/button]c") == "a[button /] c"
}

test "text doesn't move into quotes inside an HTML tag, or from a tag that's in doubt" {
  page = each(
    `<a title="[button]b[/button]">`,
    "[button url=/fees/]b[/button]",
    "[button]b<!-- [/button] -->",
    "Press the [button] or [button now]",
  )

  expect migrated(button_rules, page) == page
}

test "text with brackets in prose stays" {
  text = each("Fees [1]", "[PDF]", "Form [it's new]", "[[u]]", "[[u]b[/u]]", "[ [] ]")
  expect migrated(button_rules, "[button]{text}[/button][u]c[/u]") == "[button]{text}[/button]c"
}

test "text that holds a shortcode stays, and that shortcode follows its own rule" {
  (inside, revised) = each(
    ("[u]b[/u]", "b"),
    ("[i]b[/i]", "[em]b[/em]"),
    ("[button]b[/button]", `[button label="b" /]`),
    ("[sic] [icon id=1] b", "[sic] [icon id=1] b"),
    ("[icon id=“1”]", "[icon id=“1”]"),
    ("b [i]", "b [i]"),
    ("b[/i]", "b[/i]"),
    ("<code>[i /]</code>", "<code>[i /]</code>"),
  )

  done = migration_of(button_rules, "[button id=1]{inside}[/button]")
  expect done.revised.utf8_lossy() == "[button id=1]{revised}[/button]"
  expect done.findings[0].verdict is :refused(:text)
}

test "in Markdown, a backtick span moves with the text, and a fenced block doesn't" {
  fence = each("```", " ~~~", "> ~~~")
  block = "{fence}\nls\n{fence}"
  sample = "[button]\n{each("", "Run\n")}{block}{each("", "\nnow")}\n[/button]"
  page = "{sample}\n[button]Run `ls`[/button]\n{block}"
  done = migrate(page, :markdown, rules_file.parse(button_rules), survey.Survey())
  expect done.revised.utf8_lossy() == "{sample}\n[button label=\"Run `ls`\" /]\n{block}"
  expect done.findings[0].verdict is :refused(:text)

  // In HTML, a fence is only text.
  expect migration_of(button_rules, sample).findings[0].verdict is :accepted(_)
}

const moving_rules =
  "[a]\nrename to d\nmove text to attribute t\ngroup in e\n[b]\nrename to c\n[u]\nunwrap"

test "on a tangled page, moving text loses no text and no tag, and repeats none" (picks: List<u8>) {
  pieces = fragments + ["\"", "'", " y=", "[1]", "[a]é[/a]", "[a] "]
  page = picks.map(pick => pieces[pick % pieces.size]).join("")
  done = migration_of(moving_rules, page)
  for kept in ["é", " x=1", "[1]"] {
    expect done.revised.find_all_bytes(kept).size == page.count(kept)
  }

  // Each new tag reads back as it was written.
  reread = shortcodes.find_all(done.revised, :html)
  expect reread.filter(found => found.tag.name == "d").map(found => found.tag.written())
    == done.findings.filter_map(found => {
      :accepted(revised) = found.verdict else return none
      if revised.opener?.name == "d" { revised.opener?.written() } else { none }
    })

  // No shortcode has vanished into a value.
  for name in ["a", "b"] {
    expect reread.count(found => found.tag.name == name) >= done.findings.count(found => {
      found.shortcode.tag.name == name and found.verdict is not :accepted(_)
    })
  }
}
