// Rules that move enclosed text into an attribute.
import server/scenarios { read_file, run_command, write_file }
import ./setup { expect_run, refusal, with_site }

test "text moves into an attribute, where a later run finds it" with scenarios {
  rules = "[button]\nrename to cta\nrename attribute url to href\nmove text to attribute label\n"
  later = """
    [cta]
    change attribute label from "Apply now" to "Apply"
    change attribute label from "Give" to "Donate"
    """

  page = """
    <p>[button url="/apply"]Apply now[/button]</p>
    <p>[button url=/visit ]
      Dean's café  &amp; shop
    [/button] today</p>
    [button]Give[/button]
    """

  with_site(rules, [("a.html", page)], () => {
    expect_run("site --rules rules --changes --out new", exit_code: 0, printed: """
      a.html:1:4: [button url="/apply"] -> [cta href="/apply" label="Apply now" /]
      a.html:2:4: [button url=/visit ] -> [cta href=/visit label="Dean's café  &amp; shop" /]
      a.html:5:1: [button] -> [cta label="Give" /]

      tag     enclosing  alone  rewritten  remaining
      button          3      0          3          0

      Read 1 page, and passed over 0 other files.
      """)

    expect read_file("new/pages/a.html") == """
      <p>[cta href="/apply" label="Apply now" /]</p>
      <p>[cta href=/visit label="Dean's café  &amp; shop" /] today</p>
      [cta label="Give" /]
      """

    write_file("later", later)
    expect_run("new/pages --rules later --changes", exit_code: 0, printed: """
      a.html:1:4: [cta href="/apply" label="Apply now" /] -> [cta href="/apply" label="Apply" /]
      a.html:3:1: [cta label="Give" /] -> [cta label="Donate" /]

      tag  enclosing  alone  rewritten  remaining
      cta          0      3          2          1

      Read 1 page, and passed over 0 other files.
      """)
  })
}

test "moved text comes before additions, and a default applies where none moved" with scenarios {
  rules = """
    [button]
    set attribute style to "solid"
    default attribute label to "More"
    move text to attribute label
    allow no text
    allow attributes url label style
    """

  page = """
    [button url=a]Apply[/button]
    [button url=b][/button]
    [button url=c] [/button]
    [button url=d /]
    [button url=e label=Visit /]
    """

  with_site(rules, [("a.html", page)], () => {
    expect_run("site --rules rules --changes", exit_code: 0, printed: """
      a.html:1:1: [button url=a] -> [button url=a label="Apply" style="solid" /]
      a.html:2:1: [button url=b] -> [button url=b style="solid" label="More" /]
      a.html:3:1: [button url=c] -> [button url=c style="solid" label="More" /]
      a.html:4:1: [button url=d /] -> [button url=d style="solid" label="More" /]
      a.html:5:1: [button url=e label=Visit /] -> [button url=e label=Visit style="solid" /]

      tag     enclosing  alone  rewritten  remaining
      button          3      2          5          0

      Read 1 page, and passed over 0 other files.
      """)
  })
}

test "tags whose text moves are renamed and grouped like any others" with scenarios {
  rules = """
    [staff]
    rename to person
    name values id
    move text to attribute fullName
    group 2 or more in people
    [center]
    unwrap
    """

  page = """
    [center]
    [staff 12]Ann Lee[/staff]
    [staff 13]Bo Wu[/staff]
    [/center]
    and [staff id=14][/staff]
    <code>[staff id=1]Name[/staff]</code>
    """

  with_site(rules, [("a.html", page)], () => {
    expect_run("site --rules rules --changes", exit_code: 1, printed: """
      a.html:1:1: [center] -> (unwrapped)
      a.html:2:1: [staff 12] -> [person id=12 fullName="Ann Lee" /] in [people]
      a.html:3:1: [staff 13] -> [person id=13 fullName="Bo Wu" /] in [people]
      a.html:5:5: [staff id=14] -> [person id=14 /]

      a.html:6:7: left [staff] alone: it's in an HTML comment or in code

      tag     enclosing  alone  rewritten  remaining
      center          1      0          1          0
      staff           4      0          3          1

      Read 1 page, and passed over 0 other files.
      """)
  })
}

test "text that has a bracket stays, and its tag is reported" with scenarios {
  page = """
    [button url=a]Form [PDF][/button]
    [button url=b]Fees [1][/button]
    [button url=c]Type [[icon name=x]] here[/button]
    [button url=d]Form (PDF)[/button]
    """

  with_site("[button]\nmove text to attribute label\n", [("a.html", page)], () => {
    expect_run("site --rules rules --changes", exit_code: 1, printed: """
      a.html:4:1: [button url=d] -> [button url=d label="Form (PDF)" /]

      a.html:1:1: left [button] alone: its rule would lose the text that it encloses
      a.html:2:1: left [button] alone: its rule would lose the text that it encloses
      a.html:3:1: left [button] alone: its rule would lose the text that it encloses

      tag     enclosing  alone  rewritten  remaining
      button          4      0          1          3

      Read 1 page, and passed over 0 other files.
      """)
  })
}

test "a rule that can't move text exits with 2" with scenarios {
  (other, message) = each(
    ("move text to attribute title", "3: this repeats or contradicts an earlier line of the rule"),
    ("unwrap", "1: an unwrapped tag is removed, so its text can't move to an attribute"),
    ("allow attributes url", "1: this rule writes an attribute that it doesn't allow"),
    (
      `set attribute LABEL to "More"`,
      "1: the attribute that text moves to can't have a set, a change or allow values",
    ),
  )

  rules = "[button]\nmove text to attribute label\n{other}\n"
  with_site(rules, [("a.html", "[button]Apply[/button]\n")], () => {
    expect run_command("site --rules rules --changes") == refusal("rules:{message}")
  })
}

test "a fenced block stays, in a Markdown page that --extension chose" with scenarios {
  rules = "[button]\nmove text to attribute label\n"
  pages: List<(Str, Str)> = [
    ("a.markdown", "[button url=a]\n~~~\nls\n~~~\n[/button]\n[button url=b]Run `ls`[/button]\n"),
    ("b.PHP", "[button url=c]Go[/button]\n"),
    ("c.html", "[button url=d]Go[/button]\n"),
  ]

  with_site(rules, pages, () => {
    extensions = "--extension markdown --extension .php"
    expect_run("site --rules rules --changes {extensions}", exit_code: 1, printed: """
      a.markdown:6:1: [button url=b] -> [button url=b label="Run `ls`" /]
      b.PHP:1:1: [button url=c] -> [button url=c label="Go" /]

      a.markdown:1:1: left [button] alone: its rule would lose the text that it encloses

      tag     enclosing  alone  rewritten  remaining
      button          3      0          2          1

      Read 2 pages, and passed over 1 other file.
      """)
  })
}
