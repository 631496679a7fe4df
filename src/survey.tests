fn survey_of(pages: [Str]) -> Survey {
  var survey = Survey()
  for page in pages { survey.add_page(page, :html) }
  survey
}

// Judges the first tag on a page, in a site that has one other page.
fn doubt_about(page: Str, elsewhere: Str = "", rule: Rule = Rule {}) -> Doubt? {
  survey_of([page, elsewhere]).doubt(page, :html, shortcodes.find_all(page, :html)[0], rule)
}

test "a name is a shortcode if it's ever closed or given a named attribute" {
  survey = survey_of(["[a]x[/a] [b /]", "[c id=1] [sic] [see below] [/tmp] <pre>[i j=1]</pre>"])
  expect survey.is_shortcode(each("a", "b", "c", "tmp", "i"))
  expect not survey.is_shortcode(each("sic", "see", "unseen"))
}

test "a closing tag or slash only shows a shortcode if it's outside code itself" {
  survey = survey_of(["<pre>[a]</pre>[/a] [b]<pre>[/b] [c]x[/c] [/d] [e /]</pre> [/ f]"])
  expect survey.is_shortcode("a")
  expect not survey.is_shortcode(each("b", "c", "d", "e", "f"))
}

test "a phrase with a named attribute or an address's slash still shows a shortcode" {
  expect survey_of([each("[a of n=30]", "[a at uni.example/]")]).is_shortcode("a")
}

test "outside code, damage doesn't change whether a name is a shortcode" {
  space = each(" ", "\n", "&nbsp;", "\u{a0} ", "<br />\n")
  name = each("", "id=", "id = ")
  value = each("b", `"b"`, `"b`, "“b”", "b&nbsp;c", `"b","c"`, `<a href="b">c</a>`)
  page = "[a{space}{name}{value}]"
  expect survey_of([page]).is_shortcode("a") == (name != "")

  is_whole = space is " " | "\n" and value is "b" | `"b"`
  expect survey_of(["<pre>{page}</pre>"]).is_shortcode("a") == (name != "" and is_whole)
}

test "a tag that's never closed anywhere stands alone" {
  expect doubt_about(each("[a id=1]", "x[a id=1](y)")) is none
}

test "a bare word may be prose, unless its rule says that it may be a bare word" {
  page = each("[a]", "<p>[a]</p>", "[a\n]")
  expect doubt_about(page) == :may_be_prose
  expect doubt_about(page, rule: Rule { may_be_bare_word: true }) is none
}

test "an unclosed tag with attributes goes by the majority, and a tie is in doubt" {
  expect doubt_about("[a id=1]", "[a]x[/a] [a id=2]") is none
  expect doubt_about("[a id=1]", "[a]x[/a]") == :never_closed
  expect doubt_about("[a id=1 /]", "[a]x[/a]") is none
  expect doubt_about("[a id=1]", "[a]x[/a]", Rule { may_stand_alone: true }) is none
}

test "prose can't outvote the shortcode whose name it shares" {
  expect doubt_about("Press [tab], [tab] and [tab]", "[tab]x[/tab]") == :prose_or_never_closed
  expect doubt_about("[tab]", "[tab]x[/tab]", Rule { may_stand_alone: true }) == :may_be_prose

  both = Rule { may_stand_alone: true, may_be_bare_word: true }
  expect doubt_about("[tab]", "[tab]x[/tab]", both) is none
}

test "a rule that unwraps doesn't delete a word in brackets" {
  expect doubt_about("The dean [center] spoke", rule: Rule { unwraps: true })
    == :prose_or_never_closed
}

test "phrases, subscripts and links may be prose" {
  expect doubt_about(each("[map not to scale]", "items[map]", "[map](/campus)", "[map]: /campus"))
    == :may_be_prose
  expect doubt_about("[video intro.mp4]", rule: Rule { may_have_unnamed_values: true }) is none
}

test "a subscript or a link may be prose, even under \"may be a bare word\"" {
  page = each("a[map]", "A[map]", "a1[map]", "a_[map]", "[map](/campus)", "See [map]: here")
  expect doubt_about(page, rule: Rule { may_be_bare_word: true }) == :may_be_prose
}
