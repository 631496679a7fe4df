// Builds pages whose true shortcodes are known, among things that only look like their tags.
import ./helpers { migration_of }
import ./markup { Format }
import ./spans { Span }

table Opener | text: Str {
  bare       | "[a]"
  named      | "[a x=1]"
  path       | "[a x=/fees/]"
  damaged    | "[a x=“1”]"
}

table Closer | text: Str {
  exact      | "[/a]"
  capital    | "[/A]"
  spaced     | "[/ a]"
}

table Lookalike | text: Str {
  word          | " Press [a] now "
  phrase        | " [a bit late] "
  link          | " [a](/campus) "
  code          | "<code>[a]</code>"
  code_closer   | "<code>[/a]</code>"
  comment       | "<!-- [a x=1] -->"
  damaged_card  | "[a x=“1” /]"
}

type Node = lookalike(Lookalike) | card | pair(Opener, List<Node>, Closer)

type Sample { page: Text = "", true_spans: List<Span> = [] }

fn Sample.add(edit self, nodes: [Node]) {
  for node in nodes {
    start = @page.size
    match node {
      :lookalike(lookalike) => {
        @page += lookalike.text
        continue
      }
      :card => @page += "[a x=1 /]"
      :pair(opener, inside, closer) => {
        @page += opener.text
        @add(inside)
        @page += closer.text
      }
    }

    @true_spans.push(Span { start, end: @page.size })
  }
}

test "whatever is rewritten is a true shortcode, with its own closing tag" (nodes: List<Node>) {
  var sample = Sample {}
  sample.add(nodes)
  for finding in migration_of("[a]\nrename to b\nmay stand alone", sample.page).findings {
    if finding.verdict is :accepted(_) { expect sample.true_spans.has(finding.shortcode.span()) }
  }
}

table Words | text: Str {
  plain     | " the trial"
  equals    | " n=30"
  spaced    | " E = mc2"
  quoted    | ` x="1"`
  markup    | " <a href=/talk>talk</a>"
  address   | " https://uni.example/?page=2"
}

// Says why each tag is left alone, if it is.
fn reasons(rules: Str, page: Str, format: Format) -> List<Text> {
  migration_of(rules, page, format).findings
    .map(found => if found.verdict is :doubted(doubt) { "{doubt.name}" } else { "" })
}

test "a phrase is judged the same, whatever follows its first value" (words: List<Words>) {
  ending = each("", " uni.example/", " url=/talks/")
  phrase = "[a of{words.map(word => word.text).join("")}{ending}]"
  rules = "[a]\nrename to b\n{each("", "may have unnamed values")}"
  format = each(Format.all)

  // Each star stands for the phrase.
  for page in ["*", "x*", "*(/c)", "See *.\n\n*: /c", "[a]x[/a] *", "* [a]x[/a]"] {
    expect reasons(rules, page.replace("*", phrase), format)
      == reasons(rules, page.replace("*", "[a of]"), format)
  }
}

table Index | text: Str | is_plain: Bool {
  number    | "[0]"     | true
  word      | "[Row_2]" | true
  empty     | "[]"      | true
  dashed    | "[b-c]"   | false
  spaced    | "[b c]"   | false
  closing   | "[/b]"    | false
  gap       | " "       | false
}

test "a word is a subscript just if plain ones lead back to a name" (indexes: List<Index>) {
  (start, is_name) = each(("x", true), ("7", true), ("_", true), ("", false), ("x.", false))
  page = "{start}{indexes.map(index => index.text).join("")}[a]"
  is_subscript = is_name and indexes.all(index => index.is_plain)
  expect reasons("[a]\nrename to b\nmay be a bare word", page, :html).last()
    == if is_subscript { "may_be_prose" } else { "" }
}
