// Shows each shortcode as its name, what it encloses and its doubt.
fn outline(page: Str) -> Text {
  find_all(page, :html)
    .map(shortcode => {
      content = shortcode.content()
      var line = "{shortcode.tag.name}"
      if shortcode.closer is not none { line += "({page[content.start..content.end]})" }
      if shortcode.doubt is some(doubt) { line += " {doubt.name}" }
      line
    })
    .join(", ")
}

test "a tag encloses text if it's closed, and otherwise stands alone" {
  expect outline("[a]x[b]y[/a][c /]") == "a(x[b]y), b, c"
  expect outline("[a][a]x[/a][a /][/a]") == "a([a]x[/a][a /]), a(x), a"
  expect outline("[a id=1] [a id=2]x[/a]") == "a, a(x)"
  expect outline("[A]x[/a]") == "A, a never_opened"
}

test "an unreadable tag keeps its own closing tag" {
  expect outline("[a][a b=]x[/a][/a]") == "a([a b=]x[/a]), a( b=]x) unreadable"
}

test "a closing tag that could belong to another tag" {
  expect outline("[tab id=1]Press [tab] now[/tab]") == "tab ambiguous, tab( now) ambiguous"
  expect outline("[tab id=]Press [tab] now[/tab]") == "tab unreadable, tab( now) ambiguous"
  expect outline("[link url=/fees/]Fees[/link]") == "link ambiguous, link never_opened"
  expect outline("[a][a url=b.edu/]x[/a]") == "a([a url=b.edu/]x) ambiguous, a ambiguous"
}

test "tags that would pair the same way on any reading aren't in doubt" {
  expect outline("[a id=1][a id=2][a]x[/a]") == "a, a ambiguous, a(x) ambiguous"
  expect outline("[a id=1]<pre>[a]x[/a]</pre>") == "a, a(x) in_code"
  expect outline("[a url=/b/][a url=c]x[/a]") == "a, a(x)"

  card = each("[a id=1/]", "[a url=/b/ /]", `[a url="/b/"/]`)
  expect outline("[a]{card}[/a]") == "a({card}), a"
}

test "a shortcode is in code if either of its tags is" {
  expect outline("<kbd>[a]</kbd>[b]<pre>x</pre>[/b]") == "a in_code, b(<pre>x</pre>)"
  expect outline("[a]<!--[/a]-->") == "a(<!--) in_code"
}

test "a Markdown link's label may be prose wherever it's used" {
  expect outline("[here][map] [map id=1]\n[Map]: /campus")
    == "here, map may_be_prose, map, Map may_be_prose"
  expect outline("[map] See the [map]: it's new") == "map, map"
}

test "a link's label may be defined on an indented line, or have several words" {
  expect outline("See [map].\n\n  [map]: /campus") == "map may_be_prose, map may_be_prose"
  expect outline("[map of campus]\n[map of campus]: /c") == "map may_be_prose, map may_be_prose"
}

test "a tag is in doubt just if the page defines its label, wherever Markdown allows that" {
  line_start = each("", "\u{feff}", "text\n", "text\r\n", "text\r")
  indent = each("", "   ", "\t", "> > ")
  labels = ["map", "map of campus", "map of town"]
  defined = each(labels)
  spelled = each(defined, defined.upper_ascii(), defined.replace(" ", "\n "), "{defined} ")
  page = "{line_start}{indent}[{spelled}]: /campus\n" + labels.map(label => "[{label}]").join(" ")
  expect find_all(page, :html)[1..].map(found => found.doubt is some(:may_be_prose))
    == labels.map(label => label == defined)
}

test "escaped shortcodes are text" {
  expect outline("[[a][b /][/a]] [[c]] [d]") == "d"
  expect outline("[b][[a]x[/b][/a]]") == "b"
  expect outline("[[a]x[/a], too]") == "a(x)"
}

test "overlapping shortcodes don't spoil the ones around or inside them" {
  expect outline("[o][a][b][i][/i][/a][/b][/o]")
    == "o([a][b][i][/i][/a][/b]), a([b][i][/i]) overlapping, b([i][/i][/a]) overlapping, i()"
}

type Name = a | b | c

fn crosses(first: Span, second: Span) -> Bool {
  first.start < second.start < first.end < second.end
}

test "overlaps are those found by comparing every two shortcodes" (picks: List<(Name, Bool)>) {
  middle = picks.map(((name, opens)) => if opens { "[{name.name} id=1]" } else { "[/{name.name}]" })
  found = find_all("[a id=1][b id=1]{middle.join("")}[/c][/b][/a]", :html)
  for one in found {
    expect (one.doubt is some(:overlapping))
      == found.any(other => crosses(one.span(), other.span()) or crosses(other.span(), one.span()))
  }
}
