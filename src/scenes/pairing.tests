// Which tags pair up, on the original page and on the revised one.
import server/scenarios { CommandResult, read_file, run_command }
import ./setup { expect_run, with_site }

test "a tag in a value is just text, and a closing tag goes to the nearest" with scenarios {
  page = """
    [staff id=1]Ask [staff id=2 title="[icon name=x] Dean"] here[/staff]
    [staff id=3] [staff id=4]

    """

  revised = """
    [person id=1 /]Ask [person id=2 title="[icon name=x] Dean"] here[/person]
    [person id=3 /] [person id=4 /]

    """

  rules = "[staff]\nrename to person\n[icon]\nrename to glyph\n"
  with_site(rules, [("a.html", page)], () => {
    expect_run("site --rules rules --out new", exit_code: 0, printed: """
      tag    enclosing  alone  rewritten  remaining
      staff          1      3          4          0

      Read 1 page, and passed over 0 other files.
      """)

    expect read_file("new/pages/a.html") == revised
  })
}

test "a tag whose closing tag is misspelled is kept and reported" with scenarios {
  pages: List<(Str, Str)> = [
    ("a.html", "[staff id=1]Dean[/Staff]\n"),
    ("b.html", "[staff id=2]Bursar[/ staff]\n"),
    ("c.html", "[staff id=3]Chair[/staff&nbsp;]\n"),
    ("d.html", "[Staff] only: [staff id=4] [staff id=5]\n"),
  ]

  with_site("[staff]\nrename to person\nallow no text\n", pages, () => {
    expect_run("site --rules rules --out new", exit_code: 1, printed: """
      a.html:1:1: left [staff] alone: it's unclear which tag a closing tag belongs to
      b.html:1:1: left [staff] alone: it's unclear which tag a closing tag belongs to
      c.html:1:1: left [staff] alone: it's unclear which tag a closing tag belongs to

      tag    enclosing  alone  rewritten  remaining
      Staff          0      2          0          2
      staff          0      5          2          3

      Read 4 pages, and passed over 0 other files.
      """)

    for (name, text) in pages[..3] { expect read_file("new/pages/{name}") == text }
    expect read_file("new/pages/d.html") == "[Staff] only: [person id=4] [person id=5]\n"
  })
}

test "a word in prose isn't rewritten for having a misspelled tag's closing tag" with scenarios {
  pages: List<(Str, Str)> = [
    ("help.html", "Press [tab]. [Tab]Fees[/tab]\n"),
    ("ok.html", "[Tab]Old[/Tab]\n[tab title=a]New[/tab]\n"),
  ]

  with_site("[tab]\nrename to panel\ngroup in tabs\n", pages, () => {
    expect_run("site --rules rules --out new", exit_code: 1, printed: """
      help.html:1:7: left [tab] alone: it's unclear which tag a closing tag belongs to

      tag  enclosing  alone  rewritten  remaining
      Tab          1      1          0          2
      tab          2      0          1          1

      Read 2 pages, and passed over 0 other files.
      """)

    expect read_file("new/pages/help.html") == "Press [tab]. [Tab]Fees[/tab]\n"
    expect read_file("new/pages/ok.html")
      == "[Tab]Old[/Tab]\n[tabs][panel title=a]New[/panel][/tabs]\n"
  })
}

test "a shortcode between brackets isn't unwrapped" with scenarios {
  page = "[map [u]new[/u] id=1]\n[1] [u]See[/u] [2] and [sic] [u]this[/u]\n"
  revised = "[map [u]new[/u] id=1]\n[1] See [2] and [sic] this\n"
  with_site("[u]\nunwrap\n", [("a.html", page)], () => {
    expect_run("site --rules rules --out new", exit_code: 1, printed: """
      a.html:1:6: left [u] alone: its rule could make a bracket beside it part of a tag or an escape

      tag  enclosing  alone  rewritten  remaining
      u            3      0          2          1

      Read 1 page, and passed over 0 other files.
      """)

    expect read_file("new/pages/a.html") == revised
  })
}

test "a tag that overlaps, is damaged or closes nothing is reported" with scenarios {
  rules = "[notice]\nrename to callout\n[center]\nunwrap\n"
  page = """
    [center][notice]a[/center][/notice]
    [notice type=“red”]b[/notice]
    c[/center]
    [notice type=info]d[/notice]

    """

  with_site(rules, [("a.html", page)], () => {
    expect_run("site --rules rules --changes", exit_code: 1, printed: """
      a.html:4:1: [notice type=info] -> [callout type=info]

      a.html:1:1: left [center] alone: it overlaps another shortcode
      a.html:1:9: left [notice] alone: it overlaps another shortcode
      a.html:2:1: left [notice] alone: its attributes can't be read
      a.html:3:2: left [center] alone: it closes a tag that wasn't opened

      tag     enclosing  alone  rewritten  remaining
      center          1      1          0          2
      notice          3      0          1          2

      Read 1 page, and passed over 0 other files.
      """)
  })
}

test "a renamed tag doesn't pair with one that had its new name" with scenarios {
  rules = "[notice]\nrename to callout\n[staff]\nrename to person\n"
  pages: List<(Str, Str)> = [
    ("a.html", "[notice]See the [callout] below.[/notice]\n"),
    ("b.html", "[person][staff id=1]Dean[/person]\n"),
    ("c.html", "[notice]Closed.[/notice] [callout]\n"),
  ]

  with_site(rules, pages, () => {
    expect_run("site --rules rules --changes", exit_code: 1, printed: """
      b.html:1:9: [staff id=1] -> [person id=1 /]
      c.html:1:1: [notice] -> [callout]

      a.html:1:1: left [notice] alone: a closing tag that its rule writes could pair with another tag on the page

      tag     enclosing  alone  rewritten  remaining
      notice          2      0          1          1
      person          1      0          0          1
      staff           0      1          1          0

      Read 3 pages, and passed over 0 other files.
      """)
  })
}

test "a later run pairs each new container's tags" with scenarios {
  rules = "[tab]\nrename to panel\ngroup in tabs\n[tabset]\nrename to tabs\n"
  page = "[tabset][tab]a[/tab][/tabset]\r\n[tab]b[/tab]\r\n[tab]c[/tab]<br />[tab]d[/tab]\r\n"
  with_site(rules, [("law/a.html", page)], () => {
    expect_run("site --rules rules --changes --out new", exit_code: 0, printed: """
      law/a.html:1:1: [tabset] -> [tabs]
      law/a.html:1:9: [tab] -> [panel]
      law/a.html:2:1: [tab] -> [panel] in [tabs]
      law/a.html:3:1: [tab] -> [panel] in [tabs]
      law/a.html:3:19: [tab] -> [panel] in [tabs]

      tag     enclosing  alone  rewritten  remaining
      tab             4      0          4          0
      tabset          1      0          1          0

      Read 1 page, and passed over 0 other files.
      """)

    expect run_command("site --out new")
      == CommandResult { exit_code: 3, stderr: "shortcodes: new: it already exists\n" }

    expect_run("new/pages", exit_code: 0, printed: """
      tag    enclosing  alone  rewritten  remaining
      panel          4      0          0          4
      tabs           3      0          0          3

      Read 1 page, and passed over 0 other files.
      """)
  })
}
