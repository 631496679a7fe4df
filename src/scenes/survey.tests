// Which names the site shows to be shortcodes, and which of those stand alone.
import server/scenarios { CommandResult, read_file, run_command, write_file }
import ./setup { expect_run, with_site }

test "a site that has only prose says so" with scenarios {
  with_site("", [("news.html", "Its [sic]")], () => {
    stdout = "No shortcodes were found.\n\nRead 1 page, and passed over 0 other files.\n"
    expect run_command("site") == CommandResult { stdout }
  })
}

test "a widget's name may begin with a digit or an underscore" with scenarios {
  rest = "[2col]Fees [1] for [2026-27] [2nd ed.][/2col]\n[_ad slot=1] [wp:map id=1]\n"
  rules = "[3d-flip-book]\nrename to flipbook\n"
  with_site(rules, [("news.html", "[3d-flip-book id=7]\n{rest}")], () => {
    expect_run("site --rules rules --out new", exit_code: 0, printed: """
      tag           enclosing  alone  rewritten  remaining
      2col                  1      0          0          1
      3d-flip-book          0      1          1          0
      _ad                   0      1          0          1

      Read 1 page, and passed over 0 other files.
      """)

    expect read_file("new/pages/news.html") == "[flipbook id=7]\n{rest}"
    expect read_file("new/prose.csv") == """
      \u{feff}page,line,column,tag,form,status,reason,text
      "news.html","2","30","2nd","alone","prose","","[2nd ed.]"

      """

    expect_run("new/pages", exit_code: 0, printed: """
      tag       enclosing  alone  rewritten  remaining
      2col              1      0          0          1
      _ad               0      1          0          1
      flipbook          0      1          0          1

      Read 1 page, and passed over 0 other files.
      """)
  })
}

test "a named attribute in code, or a stray closing tag, shows a widget" with scenarios {
  partly_code = `[source lang="js"]<pre>x = 1[/source]</pre>`
  others = """
    Fees [sic] [/accordion]
    <!-- [gallery id=1] -->
    <code>[b]x[/b] [/i] a[href]</code>
    """

  with_site("", [("a.html", partly_code), ("b.html", others)], () => {
    expect_run("site", exit_code: 0, printed: """
      tag        enclosing  alone  rewritten  remaining
      accordion          0      1          0          1
      gallery            0      1          0          1
      source             1      0          0          1

      Read 2 pages, and passed over 0 other files.
      """)
  })
}

test "one page shows that another's tag isn't closed" with scenarios {
  pages: List<(Str, Str)> = [
    ("about.html", "\n [tab id=3]b"),
    ("index.html", "[tab id=1]a[/tab] [sic] [map id=2]"),
  ]

  with_site("[tab]\nrename to panel\ngroup in tabs\n", pages, () => {
    done = run_command("site --rules rules")
    expect done.exit_code == 1
    expect done.stdout.lines()[0]
      == "about.html:2:2: left [tab] alone: it's never closed, though this tag usually encloses text"
  })
}

test "uses in code don't show that a tag stands alone" with scenarios {
  pages: List<(Str, Str)> = [
    ("a.html", "[tab title=a]Fees[/tab]"),
    ("b.html", "<code>[tab title=b] [tab title=c]</code>"),
    ("c.html", "[tab title=d]Dates"),
  ]

  with_site("[tab]\nrename to panel\n", pages, () => {
    expect_run("site --rules rules --changes", exit_code: 1, printed: """
      a.html:1:1: [tab title=a] -> [panel title=a]

      b.html:1:7: left [tab] alone: it's in an HTML comment or in code
      b.html:1:21: left [tab] alone: it's in an HTML comment or in code
      c.html:1:1: left [tab] alone: it's never closed, though this tag usually encloses text

      tag  enclosing  alone  rewritten  remaining
      tab          1      3          1          3

      Read 3 pages, and passed over 0 other files.
      """)
  })
}
