// Shows each shortcode as its name, what it encloses and its doubt.
fn outline(page: Str) -> Text {
  find_all(page, :html)
    .map(shortcode => {
      content = shortcode.content()
      var line = "{shortcode.tag.name}"
      if shortcode.closer is not none { line += "({page[content.start..content.end]})" }
      if shortcode.doubt is some(doubt) { line += " {doubt.name}" }
      line
    })
    .join(", ")
}

test "a tag encloses text if it's closed, and otherwise stands alone" {
  expect outline("[a]x[b]y[/a][c /]") == "a(x[b]y), b, c"
  expect outline("[a][a]x[/a][a /][/a]") == "a([a]x[/a][a /]), a(x), a"
  expect outline("[a id=1] [a id=2]x[/a]") == "a, a(x)"
  expect outline("[A]x[/a]") == "A ambiguous, a never_opened"
}

test "an unreadable tag keeps its own closing tag" {
  expect outline("[a][a b=]x[/a][/a]") == "a([a b=]x[/a]), a( b=]x) unreadable"
}

test "a closing tag that could belong to another tag" {
  expect outline("[tab id=1]Press [tab] now[/tab]") == "tab ambiguous, tab( now) ambiguous"
  expect outline("[tab id=]Press [tab] now[/tab]") == "tab unreadable, tab( now) ambiguous"
  expect outline("[link url=/fees/]Fees[/link]") == "link ambiguous, link never_opened"
  expect outline("[a][a url=b.edu/]x[/a]") == "a([a url=b.edu/]x) ambiguous, a ambiguous"
}

test "tags that would pair the same way on any reading aren't in doubt" {
  expect outline("[a id=1][a id=2][a]x[/a]") == "a, a ambiguous, a(x) ambiguous"
  expect outline("[a id=1]<pre>[a]x[/a]</pre>") == "a, a(x) sample"
  expect outline("[a url=/b/][a url=c]x[/a]") == "a, a(x)"

  card = each("[a id=1/]", "[a url=/b/ /]", `[a url="/b/"/]`)
  expect outline("[a]{card}[/a]") == "a({card}), a"
}

table Spelled | text: Str             | name: Str | is_closer: Bool | is_read: Bool {
  a           | "[a x=1]"             | "a"       | false           | true
  capital_a   | "[A x=1]"             | "A"       | false           | true
  b           | "[b x=1]"             | "b"       | false           | true
  end_a       | "[/a]"                | "a"       | true            | true
  capital_end | "[/A ]"               | "A"       | true            | true
  end_b       | "[/b]"                | "b"       | true            | true
  space_first | "[/ a]"               | "a"       | true            | false
  odd_last    | "[/a&nbsp;]"          | "a"       | true            | false
  odd_both    | "[/\u{a0}\nB &#160;]" | "B"       | true            | false
}

// Returns the index of the opening tag's closing tag, by counting those of its name after it.
fn closer_of(written: [Spelled], index: Size, forgives: Bool) -> Size? {
  name = written[index].name
  var depth = 0
  for at in index..written.size {
    tag = written[at]
    counts = if forgives {
      tag.name.equals_no_case_ascii(name)
    } else {
      tag.is_read and tag.name == name
    }

    if counts {
      depth += if tag.is_closer { -1 } else { 1 }
    }

    if depth == 0 { return at }
  }

  none
}

test "a tag is unclear just if a slip decides its closing tag" (written: List<Spelled>) {
  found = find_all(written.map(tag => tag.text).join(""), :html)
  var unclear = List<Bool>()
  for index, tag in written {
    if tag.is_closer { continue }
    unclear.push(closer_of(written, index, true) != closer_of(written, index, false))
  }

  expect found.filter(one => one.tag.kind is :opening).map(one => one.doubt == :ambiguous)
    == unclear
}

test "a slip counts wherever the tag would if it were spelled right" {
  closer = each("[/A]", "[/ a]")
  expect outline("[a url=/b/]x{closer}").starts_with("a ambiguous")
  expect outline("[a id=1]Ask the [a] here{closer}").starts_with("a ambiguous, a ambiguous")
  expect outline("[a id=1]<code>{closer}</code>").starts_with("a ambiguous")
  expect outline("[a id=1] [b x='{closer}'] [{closer}] [[c]{closer}[/c]]") == "a, b"
}

test "otherwise names differ by case, and a misspaced closing tag is text" {
  expect outline("See [A]. [a]x[/a]") == "A, a(x)"
  expect outline("[a]x[/a] [/ a]") == "a(x)"
  expect outline("[a id=1]x{each("[ /a]", "[/ a b]", "[/ ab]", "[/ a")}") == "a"
}

test "a shortcode is in code if either of its tags is" {
  expect outline("<kbd>[a]</kbd>[b]<pre>x</pre>[/b]") == "a sample, b(<pre>x</pre>)"
  expect outline("[a]<!--[/a]-->") == "a(<!--) sample"
}

test "a Markdown link's label may be prose wherever it's used" {
  expect outline("[here][map] [map id=1]\n[Map]: /campus")
    == "here, map may_be_prose, map, Map may_be_prose"
  expect outline("[map] See the [map]: it's new") == "map, map"
}

test "a link's label may be defined on an indented line, or have several words" {
  expect outline("See [map].\n\n  [map]: /campus") == "map may_be_prose, map may_be_prose"
  expect outline("[map of campus]\n[map of campus]: /c") == "map may_be_prose, map may_be_prose"
}

test "a tag is in doubt just if the page defines its label, wherever Markdown allows that" {
  line_start = each("", "\u{feff}", "text\n", "text\r\n", "text\r")
  indent = each("", "   ", "\t", "> > ")
  labels = ["map", "map of campus", "map of town"]
  defined = each(labels)
  spelled = each(defined, defined.upper_ascii(), defined.replace(" ", "\n "), "{defined} ")
  page = "{line_start}{indent}[{spelled}]: /campus\n" + labels.map(label => "[{label}]").join(" ")
  expect find_all(page, :html)[1..].map(found => found.doubt is some(:may_be_prose))
    == labels.map(label => label == defined)
}

test "shortcodes in doubled brackets are text" {
  expect outline("[[a][b /][/a]] [[c]] [d]") == "d"
  expect outline("[b][[a]x[/b][/a]]") == "b"
  expect outline("[[a]x[/a], too]") == "a(x)"
}

test "overlapping shortcodes don't spoil the ones around or inside them" {
  expect outline("[o][a][b][i][/i][/a][/b][/o]")
    == "o([a][b][i][/i][/a][/b]), a([b][i][/i]) overlapping, b([i][/i][/a]) overlapping, i()"
}

type Name = a | b | c

fn crosses(first: Span, second: Span) -> Bool {
  first.start < second.start < first.end < second.end
}

test "overlaps are those found by comparing every two shortcodes" (picks: List<(Name, Bool)>) {
  middle = picks.map(((name, opens)) => if opens { "[{name.name} id=1]" } else { "[/{name.name}]" })
  found = find_all("[a id=1][b id=1]{middle.join("")}[/c][/b][/a]", :html)
  for one in found {
    expect (one.doubt is some(:overlapping))
      == found.any(other => crosses(one.span(), other.span()) or crosses(other.span(), one.span()))
  }
}
