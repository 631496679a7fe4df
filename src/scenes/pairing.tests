// Which tags pair up, on the original page and on the revised one.
import server/scenarios { read_file }
import ./setup { expect_run, with_site }

test "a tag in a value is just text, and a closing tag goes to the nearest" with scenarios {
  page = """
    [staff id=1]Ask [staff id=2 title="[icon name=x] Dean"] here[/staff]
    [staff id=3] [staff id=4]

    """

  revised = """
    [person id=1 /]Ask [person id=2 title="[icon name=x] Dean"] here[/person]
    [person id=3 /] [person id=4 /]

    """

  rules = "[staff]\nrename to person\n[icon]\nrename to glyph\n"
  with_site(rules, [("a.html", page)], () => {
    expect_run("site --rules rules --out new", exit_code: 0, printed: """
      tag    enclosing  alone  rewritten  remaining
      staff          1      3          4          0

      Read 1 page, and passed over 0 other files.
      """)

    expect read_file("new/pages/a.html") == revised
  })
}

test "a tag whose closing tag is misspelled is kept and reported" with scenarios {
  pages: List<(Str, Str)> = [
    ("a.html", "[staff id=1]Dean[/Staff]\n"),
    ("b.html", "[staff id=2]Bursar[/ staff]\n"),
    ("c.html", "[staff id=3]Chair[/staff&nbsp;]\n"),
    ("d.html", "[Staff] only: [staff id=4] [staff id=5]\n"),
  ]

  with_site("[staff]\nrename to person\nallow no text\n", pages, () => {
    expect_run("site --rules rules --out new", exit_code: 1, printed: """
      a.html:1:1: left [staff] alone: it's unclear which tag a closing tag belongs to
      b.html:1:1: left [staff] alone: it's unclear which tag a closing tag belongs to
      c.html:1:1: left [staff] alone: it's unclear which tag a closing tag belongs to

      tag    enclosing  alone  rewritten  remaining
      Staff          0      2          0          2
      staff          0      5          2          3

      Read 4 pages, and passed over 0 other files.
      """)

    for (name, text) in pages[..3] { expect read_file("new/pages/{name}") == text }
    expect read_file("new/pages/d.html") == "[Staff] only: [person id=4] [person id=5]\n"
  })
}

test "a word in prose isn't rewritten for having a misspelled tag's closing tag" with scenarios {
  pages: List<(Str, Str)> = [
    ("help.html", "Press [tab]. [Tab]Fees[/tab]\n"),
    ("ok.html", "[Tab]Old[/Tab]\n[tab title=a]New[/tab]\n"),
  ]

  with_site("[tab]\nrename to panel\ngroup in tabs\n", pages, () => {
    expect_run("site --rules rules --out new", exit_code: 1, printed: """
      help.html:1:7: left [tab] alone: it's unclear which tag a closing tag belongs to

      tag  enclosing  alone  rewritten  remaining
      Tab          1      1          0          2
      tab          2      0          1          1

      Read 2 pages, and passed over 0 other files.
      """)

    expect read_file("new/pages/help.html") == "Press [tab]. [Tab]Fees[/tab]\n"
    expect read_file("new/pages/ok.html")
      == "[Tab]Old[/Tab]\n[tabs][panel title=a]New[/panel][/tabs]\n"
  })
}

test "a shortcode between brackets isn't unwrapped" with scenarios {
  page = "[map [u]new[/u] id=1]\n[1] [u]See[/u] [2] and [sic] [u]this[/u]\n"
  revised = "[map [u]new[/u] id=1]\n[1] See [2] and [sic] this\n"
  with_site("[u]\nunwrap\n", [("a.html", page)], () => {
    expect_run("site --rules rules --out new", exit_code: 1, printed: """
      a.html:1:6: left [u] alone: its rule could make a bracket beside it part of a tag or an escape

      tag  enclosing  alone  rewritten  remaining
      u            3      0          2          1

      Read 1 page, and passed over 0 other files.
      """)

    expect read_file("new/pages/a.html") == revised
  })
}
