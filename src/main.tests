// These tests run the real main on a simulated machine.
import server/scenarios {
  CommandResult, check_all_or_nothing, check_concurrent, read_file, run_command, write_file,
}

// Runs `scene` on a machine that has the file `rules`, and each named file in the folder `site`.
fn with_site(rules: Str, files: [(Str, Str)], scene: fn()) {
  scenarios.run(main, autostart: false, () => {
    write_file("rules", rules)
    for (name, text) in files { write_file("site/{name}", text) }
    scene()
  })
}

// `printed` is all that the command prints, but for its last line break.
fn expect_run(arguments: Str, exit_code: Int, printed: Str) {
  expect run_command(arguments) == CommandResult { exit_code, stdout: "{printed}\n" }
}

fn refusal(message: Str) -> CommandResult {
  CommandResult { exit_code: 2, stderr: "shortcodes: {message}\n" }
}

const tab_rule = "[tab]\nrename to panel\ngroup in tabs\n"

const small_site: List<(Str, Str)> = [
  ("index.html", "[tab id=1]a[/tab] [sic] [map id=2]"),
  ("law/FEES.HTM", "No widgets"),
  ("menu.js", "[tab /]"),
]

const report = """
  tag  enclosing  alone  rewritten  remaining
  map          0      1          0          1
  tab          1      0          1          0

  Read 2 pages, and passed over 1 other file.

  """

test "a run that leaves nothing alone exits with 0" with scenarios {
  with_site(tab_rule, small_site, () => {
    expect run_command("site --rules rules") == CommandResult { stdout: report }
  })
}

test "one page shows that another's tag isn't closed" with scenarios {
  with_site(tab_rule, small_site, () => {
    write_file("site/about.html", "\n [tab id=3]b")
    done = run_command("site --rules rules")
    expect done.exit_code == 1
    expect done.stdout.lines()[0]
      == "about.html:2:2: left [tab] alone: it's never closed, though this tag usually encloses text"
  })
}

test "a page in UTF-16 is reported, since its tags wouldn't be seen" with scenarios {
  with_site(tab_rule, small_site, () => {
    page: [u8; 4] = each([0xff, 0xfe, '[', 0], [0xfe, 0xff, 0, '['])
    write_file("site/old.html", page)
    expect run_command("site --rules rules")
      == CommandResult { exit_code: 1, stdout: "old.html: skipped: it's in UTF-16\n\n{report}" }
  })
}

test "Markdown and text files are pages, and git's own files aren't" with scenarios {
  with_site(tab_rule, small_site, () => {
    for name in ["a.md", "b.txt", ".git/c.html"] { write_file("site/{name}", "No widgets") }
    expect run_command("site --rules rules")
      == CommandResult { stdout: report.replace("2 pages", "4 pages") }
  })
}

test "other extensions can be chosen" with scenarios {
  with_site(tab_rule, small_site, () => {
    expect run_command("site --extension .js --extension php").stdout
      .ends_with("Read 1 page, and passed over 2 other files.\n")
  })
}

test "bad input exits with 2" with scenarios {
  with_site(tab_rule, small_site, () => {
    write_file("twice", "[a]\n[a]")
    expect run_command("site --rules twice") == refusal("twice:2: this tag already has a rule")
    expect run_command("site --rules gone") == refusal("gone: no such file or folder")
    expect run_command("gone") == refusal("gone: no such file or folder")
    expect run_command("site --extension php") == refusal("site: no file's name ends in php")
  })
}

test "the output has every page and the inventory, and the originals are as they were"
    with scenarios {
  with_site(tab_rule, small_site, () => {
    expect run_command("site --rules rules --out new") == CommandResult { stdout: report }
    expect read_file("new/pages/index.html")
      == "[tabs][panel id=1]a[/panel][/tabs] [sic] [map id=2]"
    expect read_file("new/pages/law/FEES.HTM") == "No widgets"
    expect read_file("new/pages/menu.js") is none
    expect read_file("new/inventory.csv") is some(remaining) and remaining.contains("[map id=2]")
    expect read_file("new/prose.csv") is some(prose) and prose.contains("[sic]")
    expect read_file("site/index.html") == "[tab id=1]a[/tab] [sic] [map id=2]"
  })
}

test "the output can't be among the pages, or replace a folder" with scenarios {
  with_site(tab_rule, small_site, () => {
    for out in ["site", "site/new", "site/law/../new"] {
      expect run_command("site --out {out}")
        == refusal("--out has to be outside the folder of pages")
    }

    write_file("taken/notes", "mine")
    expect run_command("site --out taken")
      == CommandResult { exit_code: 3, stderr: "shortcodes: taken: it already exists\n" }
    expect read_file("taken/notes") == "mine"
  })
}

test "whatever fails, the output is whole or absent" with scenarios {
  with_site(tab_rule, small_site, () => check_all_or_nothing("site --rules rules --out new"))
}

test "two runs at once don't mix their output" with scenarios {
  with_site(tab_rule, small_site, () => {
    check_concurrent("site --rules rules --out new", "site --out new", busy: ["busy"])
  })
}

test "a site that has only prose says so" with scenarios {
  with_site("", [("news.html", "Its [sic]")], () => {
    stdout = "No shortcodes were found.\n\nRead 1 page, and passed over 0 other files.\n"
    expect run_command("site") == CommandResult { stdout }
  })
}

test "a tag whose rule would lose something is kept, printed and listed" with scenarios {
  page = "[staff id=1 room=2]\n[staff id=1]Dean[/staff]\n[staff id=1 netid=2]\n"
  rules =
    "[staff]\nrename to person\nrename attribute netid to id\nallow attributes id\nallow no text"
  with_site(rules, [("news.html", page)], () => {
    done = run_command("site --rules rules --out new")
    expect done.exit_code == 1
    expect read_file("new/pages/news.html") == page

    listed = read_file("new/inventory.csv") else panic("the run wrote an inventory")
    reasons = [
      "its rule would lose room=2",
      "its rule would lose the text that it encloses",
      "its rule would give two attributes the name id, and lose one",
    ]

    for index, reason in reasons {
      expect done.stdout.lines()[index] == "news.html:{index + 1}:1: left [staff] alone: {reason}"
      expect listed.lines()[index + 1].contains("\"left alone\",\"{reason}\"")
    }
  })
}

test "a word in brackets is left alone and reported, though a widget has its name" with scenarios {
  prose = """
    <li>Tidal power <a href="talk.mp4">[video]</a></li>
    <p>"All the [staff] were kind."</p>

    """

  rules = "[video]\nrename to media\n[staff]\nrename to person\n"
  with_site(rules, [("news.html", "[video src=\"welcome.mp4\"]\n[staff id=7]\n{prose}")], () => {
    expect_run("site --rules rules --out new", exit_code: 1, printed: """
      news.html:3:36: left [video] alone: it may be prose
      news.html:4:13: left [staff] alone: it may be prose

      tag    enclosing  alone  rewritten  remaining
      staff          0      2          1          1
      video          0      2          1          1

      Read 1 page, and passed over 0 other files.
      """)

    expect read_file("new/pages/news.html") == "[media src=\"welcome.mp4\"]\n[person id=7]\n{prose}"
    expect read_file("new/inventory.csv") == """
      \u{feff}page,line,column,tag,form,status,reason,text
      "news.html","3","36","video","alone","left alone","it may be prose","[video]"
      "news.html","4","13","staff","alone","left alone","it may be prose","[staff]"

      """

    // Without their rules, the same words are just prose.
    expect_run("new/pages", exit_code: 0, printed: """
      tag     enclosing  alone  rewritten  remaining
      media           0      1          0          1
      person          0      1          0          1

      Read 1 page, and passed over 0 other files.
      """)
  })
}

test "a tag with a slash isn't a bare word, and one in code keeps that reason" with scenarios {
  rules = "[toc]\nrename to contents\n"
  page = "[toc]\n[toc ]\n[toc /]\n<code>[toc]</code> [sic]\n"
  with_site(rules, [("news.html", page)], () => {
    expect_run("site --rules rules", exit_code: 1, printed: """
      news.html:1:1: left [toc] alone: it may be prose
      news.html:2:1: left [toc] alone: it may be prose
      news.html:4:7: left [toc] alone: it's in an HTML comment or in code

      tag  enclosing  alone  rewritten  remaining
      toc          0      4          1          3

      Read 1 page, and passed over 0 other files.
      """)
  })
}

test "under \"may be a bare word\", the word in a sentence is rewritten too" with scenarios {
  rules = "[toc]\nrename to contents\nmay be a bare word\n"
  page = "[toc]\nSee the [toc] above, and items[toc].\n"
  with_site(rules, [("news.html", page)], () => {
    expect_run("site --rules rules", exit_code: 1, printed: """
      news.html:2:31: left [toc] alone: it may be prose

      tag  enclosing  alone  rewritten  remaining
      toc          0      3          2          1

      Read 1 page, and passed over 0 other files.
      """)
  })
}

test "\"may stand alone\" isn't enough to remove a bare word" with scenarios {
  rules = "[clear]\nunwrap\nmay stand alone\n[gap]\nunwrap\nmay stand alone\nmay be a bare word\n"
  page = "It was [clear] to all.\n[gap]\n"
  with_site(rules, [("news.html", page)], () => {
    expect_run("site --rules rules", exit_code: 1, printed: """
      news.html:1:8: left [clear] alone: it may be prose

      tag    enclosing  alone  rewritten  remaining
      clear          0      1          0          1
      gap            0      1          1          0

      Read 1 page, and passed over 0 other files.
      """)
  })
}

test "a bare word whose tag the site closes is either prose or never closed" with scenarios {
  rules = "[tab]\nrename to panel\n[box]\nrename to card\nmay be a bare word\n"
  page = "[tab]Fees[/tab] [box]Dates[/box]\nPress [tab] and tick the [box].\n"
  with_site(rules, [("news.html", page)], () => {
    expect_run("site --rules rules", exit_code: 1, printed: """
      news.html:2:7: left [tab] alone: it's either prose or never closed
      news.html:2:26: left [box] alone: it's either prose or never closed

      tag  enclosing  alone  rewritten  remaining
      box          1      1          1          1
      tab          1      1          1          1

      Read 1 page, and passed over 0 other files.
      """)
  })
}

test "a bare word isn't a member of a group" with scenarios {
  rules = "[staff]\ngroup 2 or more in people\n"
  page = "[staff id=1] [staff] [staff id=2] [staff id=3]\n"
  with_site(rules, [("news.html", page)], () => {
    expect_run("site --rules rules", exit_code: 1, printed: """
      news.html:1:14: left [staff] alone: it may be prose

      tag    enclosing  alone  rewritten  remaining
      staff          0      4          2          2

      Read 1 page, and passed over 0 other files.
      """)
  })
}

test "a sample in Markdown's backticks or fences is kept and reported" with scenarios {
  samples = "Type `[map id=1]` or ``a ` [map id=2]``.\n\n```text\n[map id=3]\n\n```\n"
  pages: List<(Str, Str)> = [
    ("guide.md", "{samples}[map id=4]\n"),
    ("old.html", "<p>Type `[map id=5]`.</p>\n"),
  ]

  with_site("[map]\nrename to campus\n", pages, () => {
    expect_run("site --rules rules --out new", exit_code: 1, printed: """
      guide.md:1:7: left [map] alone: it's in an HTML comment or in code
      guide.md:1:28: left [map] alone: it's in an HTML comment or in code
      guide.md:4:1: left [map] alone: it's in an HTML comment or in code

      tag  enclosing  alone  rewritten  remaining
      map          0      5          2          3

      Read 2 pages, and passed over 0 other files.
      """)

    expect read_file("new/pages/guide.md") == "{samples}[campus id=4]\n"
    expect read_file("new/pages/old.html") == "<p>Type `[campus id=5]`.</p>\n"
  })
}

test "a lone backtick or an indent protects nothing, and an open fence does" with scenarios {
  text = "It`s here: [map id=1]\n\nIt`s there: [map id=2]\n\n"
    + "The `<code>` element: [map id=3]\n\n    [map id=4]\n\n"
  fenced = "~~~~\n~~~\n[map id=5]\n"
  page = text + fenced
  revised = text.replace("[map", "[campus") + fenced
  with_site("[map]\nrename to campus\n", [("edges.MD", page)], () => {
    expect_run("site --rules rules --out new", exit_code: 1, printed: """
      edges.MD:11:1: left [map] alone: it's in an HTML comment or in code

      tag  enclosing  alone  rewritten  remaining
      map          0      5          4          1

      Read 1 page, and passed over 0 other files.
      """)

    expect read_file("new/pages/edges.MD") == revised
  })
}

test "a widget's name may begin with a digit or an underscore" with scenarios {
  rest = "[2col]Fees [1] for [2026-27] [2nd ed.][/2col]\n[_ad slot=1] [wp:map id=1]\n"
  rules = "[3d-flip-book]\nrename to flipbook\n"
  with_site(rules, [("news.html", "[3d-flip-book id=7]\n{rest}")], () => {
    expect_run("site --rules rules --out new", exit_code: 0, printed: """
      tag           enclosing  alone  rewritten  remaining
      2col                  1      0          0          1
      3d-flip-book          0      1          1          0
      _ad                   0      1          0          1

      Read 1 page, and passed over 0 other files.
      """)

    expect read_file("new/pages/news.html") == "[flipbook id=7]\n{rest}"
    expect read_file("new/prose.csv") == """
      \u{feff}page,line,column,tag,form,status,reason,text
      "news.html","2","30","2nd","alone","prose","","[2nd ed.]"

      """

    expect_run("new/pages", exit_code: 0, printed: """
      tag       enclosing  alone  rewritten  remaining
      2col              1      0          0          1
      _ad               0      1          0          1
      flipbook          0      1          0          1

      Read 1 page, and passed over 0 other files.
      """)
  })
}

test "a tag whose closing tag is misspelled is kept and reported" with scenarios {
  pages: List<(Str, Str)> = [
    ("a.html", "[staff id=1]Dean[/Staff]\n"),
    ("b.html", "[staff id=2]Bursar[/ staff]\n"),
    ("c.html", "[staff id=3]Chair[/staff&nbsp;]\n"),
    ("d.html", "[Staff] only: [staff id=4] [staff id=5]\n"),
  ]

  with_site("[staff]\nrename to person\nallow no text\n", pages, () => {
    expect_run("site --rules rules --out new", exit_code: 1, printed: """
      a.html:1:1: left [staff] alone: it's unclear which tag a closing tag belongs to
      b.html:1:1: left [staff] alone: it's unclear which tag a closing tag belongs to
      c.html:1:1: left [staff] alone: it's unclear which tag a closing tag belongs to

      tag    enclosing  alone  rewritten  remaining
      Staff          0      2          0          2
      staff          0      5          2          3

      Read 4 pages, and passed over 0 other files.
      """)

    for (name, text) in pages[..3] { expect read_file("new/pages/{name}") == text }
    expect read_file("new/pages/d.html") == "[Staff] only: [person id=4] [person id=5]\n"
  })
}

test "a word in prose isn't rewritten for having a misspelled tag's closing tag" with scenarios {
  pages: List<(Str, Str)> = [
    ("help.html", "Press [tab]. [Tab]Fees[/tab]\n"),
    ("ok.html", "[Tab]Old[/Tab]\n[tab title=a]New[/tab]\n"),
  ]

  with_site("[tab]\nrename to panel\ngroup in tabs\n", pages, () => {
    expect_run("site --rules rules --out new", exit_code: 1, printed: """
      help.html:1:7: left [tab] alone: it's unclear which tag a closing tag belongs to

      tag  enclosing  alone  rewritten  remaining
      Tab          1      1          0          2
      tab          2      0          1          1

      Read 2 pages, and passed over 0 other files.
      """)

    expect read_file("new/pages/help.html") == "Press [tab]. [Tab]Fees[/tab]\n"
    expect read_file("new/pages/ok.html")
      == "[Tab]Old[/Tab]\n[tabs][panel title=a]New[/panel][/tabs]\n"
  })
}

test "a shortcode between brackets isn't unwrapped" with scenarios {
  page = "[map [u]new[/u] id=1]\n[1] [u]See[/u] [2] and [sic] [u]this[/u]\n"
  revised = "[map [u]new[/u] id=1]\n[1] See [2] and [sic] this\n"
  with_site("[u]\nunwrap\n", [("a.html", page)], () => {
    expect_run("site --rules rules --out new", exit_code: 1, printed: """
      a.html:1:6: left [u] alone: its rule could make a bracket beside it part of a tag or an escape

      tag  enclosing  alone  rewritten  remaining
      u            3      0          2          1

      Read 1 page, and passed over 0 other files.
      """)

    expect read_file("new/pages/a.html") == revised
  })
}

test "a tag in a value is just text, and a closing tag goes to the nearest" with scenarios {
  page = """
    [staff id=1]Ask [staff id=2 title="[icon name=x] Dean"] here[/staff]
    [staff id=3] [staff id=4]

    """

  revised = """
    [person id=1 /]Ask [person id=2 title="[icon name=x] Dean"] here[/person]
    [person id=3 /] [person id=4 /]

    """

  rules = "[staff]\nrename to person\n[icon]\nrename to glyph\n"
  with_site(rules, [("a.html", page)], () => {
    expect_run("site --rules rules --out new", exit_code: 0, printed: """
      tag    enclosing  alone  rewritten  remaining
      staff          1      3          4          0

      Read 1 page, and passed over 0 other files.
      """)

    expect read_file("new/pages/a.html") == revised
  })
}

test "--changes prints its lines before any warning, and changes nothing else" with scenarios {
  with_site(tab_rule, small_site, () => {
    write_file("site/about.html", "[tab] é [tab /]")
    write_file("site/0.html", [0xff, 0xfe])
    plain = run_command("site --rules rules --out plain")
    expect plain.stdout.starts_with("0.html: skipped")

    stdout = """
      about.html:1:9: [tab /] -> [panel /] in [tabs]
      index.html:1:1: [tab id=1] -> [panel id=1] in [tabs]

      {plain.stdout}
      """

    expect run_command("site --rules rules --changes") == CommandResult { ..plain, stdout }
    expect run_command("site --changes --rules rules --out new")
      == CommandResult { ..plain, stdout }
    for name in ["pages/about.html", "pages/index.html", "inventory.csv", "prose.csv"] {
      expect read_file("new/{name}") == read_file("plain/{name}")
    }
  })
}

test "--changes prints no blank line if nothing was rewritten" with scenarios {
  with_site(tab_rule, small_site, () => {
    expect run_command("site --changes") == run_command("site")
  })
}

test "two values can be swapped, and one gains quotes only if it needs them" with scenarios {
  rules = """
    [map]
    change attribute site from "north" to "south"
    change attribute site from "south" to "north"
    change attribute site from "dean" to "Dean's office"
    change attribute site from "none" to ""
    change attribute site from "old" to "/maps/old/"
    """

  page = """
    [map site=north]
    [map site='south' zoom=north]
    [map site='dean']
    [map site=none/]
    [map site=old]
    [map site=east]
    """

  with_site(rules, [("a.html", page)], () => {
    expect_run("site --rules rules --changes", exit_code: 0, printed: """
      a.html:1:1: [map site=north] -> [map site=south]
      a.html:2:1: [map site='south' zoom=north] -> [map site='north' zoom=north]
      a.html:3:1: [map site='dean'] -> [map site="Dean's office"]
      a.html:4:1: [map site=none/] -> [map site=""/]
      a.html:5:1: [map site=old] -> [map site="/maps/old/"]

      tag  enclosing  alone  rewritten  remaining
      map          0      6          5          1

      Read 1 page, and passed over 0 other files.
      """)
  })
}

test "attributes are set or given defaults, and a second run changes nothing" with scenarios {
  rules = """
    [warning]
    rename to callout
    set attribute tone to "danger"
    default attribute title to "Step #1: take care"  # the editor's "title" wins
    [callout]
    set attribute tone to "danger"
    """

  page = """
    [warning]Closed[/warning]
    [warning title='Ice' ]Slippery[/warning]
    [warning TONE=danger]Gas[/warning]
    [warning tone="mild"]Wet[/warning]
    This is a [warning] to all.
    """

  with_site(rules, [("a.html", page)], () => {
    expect_run("site --rules rules --changes --out new", exit_code: 1, printed: """
      a.html:1:1: [warning] -> [callout tone="danger" title="Step #1: take care"]
      a.html:2:1: [warning title='Ice' ] -> [callout title='Ice' tone="danger" ]
      a.html:3:1: [warning TONE=danger] -> [callout TONE=danger title="Step #1: take care"]

      a.html:4:1: left [warning] alone: its rule would lose tone="mild"
      a.html:5:11: left [warning] alone: it's either prose or never closed

      tag      enclosing  alone  rewritten  remaining
      warning          4      1          3          2

      Read 1 page, and passed over 0 other files.
      """)

    expect_run("new/pages --rules rules --changes", exit_code: 1, printed: """
      a.html:4:1: left [warning] alone: its rule would lose tone="mild"
      a.html:5:11: left [warning] alone: it's either prose or never closed

      tag      enclosing  alone  rewritten  remaining
      callout          3      0          0          3
      warning          1      1          0          2

      Read 1 page, and passed over 0 other files.
      """)
  })
}

test "unnamed values are named, and can then be changed" with scenarios {
  rules = """
    [youtube]
    rename to video
    may have unnamed values
    name values id size
    change attribute size from "big" to "large"
    set attribute host to "youtube"
    allow attributes id size host
    [map]
    name values site
    """

  page = """
    [youtube x7]
    [youtube "y 8" big]
    [youtube x7 big loud]
    [youtube x7 id=z9]
    [youtube id=z9]
    [map not to scale]
    """

  with_site(rules, [("a.html", page)], () => {
    expect_run("site --rules rules --changes", exit_code: 1, printed: """
      a.html:1:1: [youtube x7] -> [video id=x7 host="youtube"]
      a.html:2:1: [youtube "y 8" big] -> [video id="y 8" size=large host="youtube"]
      a.html:5:1: [youtube id=z9] -> [video id=z9 host="youtube"]

      a.html:3:1: left [youtube] alone: its rule would lose loud
      a.html:4:1: left [youtube] alone: its rule would give two attributes the name id, and lose one
      a.html:6:1: left [map] alone: it may be prose

      tag      enclosing  alone  rewritten  remaining
      map              0      1          0          1
      youtube          0      5          3          2

      Read 1 page, and passed over 0 other files.
      """)
  })
}

test "values are translated after renaming, and the others have to be allowed" with scenarios {
  rules = """
    [notice]
    allow values tone "danger" "info"
    change attribute tone from "red" to "danger"
    change attribute TONE from "#f00" to "danger"
    default attribute tone to "info"
    rename attribute type to tone
    rename to callout
    """

  page = """
    [notice type="red"]a[/notice]
    [notice Type = '#f00' id=2]b[/notice]
    [notice type=info]c[/notice]
    [notice]d[/notice]
    [notice type="Red"]e[/notice]
    [notice type=red type=pink]f[/notice]
    [notice type=red tone=info]g[/notice]
    """

  with_site(rules, [("a.html", page)], () => {
    expect_run("site --rules rules --changes", exit_code: 1, printed: """
      a.html:1:1: [notice type="red"] -> [callout tone="danger"]
      a.html:2:1: [notice Type = '#f00' id=2] -> [callout tone = 'danger' id=2]
      a.html:3:1: [notice type=info] -> [callout tone=info]
      a.html:4:1: [notice] -> [callout tone="info"]

      a.html:5:1: left [notice] alone: its rule would lose type="Red"
      a.html:6:1: left [notice] alone: its rule would lose type=pink
      a.html:7:1: left [notice] alone: its rule would give two attributes the name tone, and lose one

      tag     enclosing  alone  rewritten  remaining
      notice          7      0          4          3

      Read 1 page, and passed over 0 other files.
      """)
  })
}

test "a bad value in a rule exits with 2" with scenarios {
  bracketed = """
    [tip]
    set attribute tone to "info"
    default attribute title to "See [1]"
    """

  misspelled = """
    [notice]
    allow values tone "danger" "info"
    change attribute tone from "red" to "dnager"
    """

  with_site(tab_rule, small_site, () => {
    write_file("rules", bracketed)
    expect run_command("site --rules rules --changes") == refusal(
      "rules:3: a value goes in double quotes, and has no double quote or square bracket inside"
    )
    write_file("rules", misspelled)
    expect run_command("site --rules rules --changes")
      == refusal("rules:1: this rule writes a value that it doesn't allow")
  })
}

test "changes show groups and unwrapping, and an HTML tag gets no new quotes" with scenarios {
  rules = """
    [staff]
    rename to person
    allow no text
    set attribute style to "card"
    group 2 or more in people
    [center]
    unwrap
    [link]
    change attribute id from "5" to "50"
    default attribute lang to "en"
    """

  page = """
    [center]
    [staff id=1][/staff]
    [staff id=2 /]
    [staff id=3 style=row /]
    [staff id=4 /]
    [/center]
    <a href="[link id=5]">Fees</a>
    <a href="[link id='5' lang=cy]">Ffioedd</a>
    [link id=5]
    """

  with_site(rules, [("a.html", page)], () => {
    expect_run("site --rules rules --changes", exit_code: 1, printed: """
      a.html:1:1: [center] -> (unwrapped)
      a.html:2:1: [staff id=1] -> [person id=1 style="card" /] in [people]
      a.html:3:1: [staff id=2 /] -> [person id=2 style="card" /] in [people]
      a.html:5:1: [staff id=4 /] -> [person id=4 style="card" /]
      a.html:8:10: [link id='5' lang=cy] -> [link id='50' lang=cy]
      a.html:9:1: [link id=5] -> [link id=50 lang="en"]

      a.html:4:1: left [staff] alone: its rule would lose style=row
      a.html:7:10: left [link] alone: its rule would put quotes inside an HTML tag

      tag     enclosing  alone  rewritten  remaining
      center          1      0          1          0
      link            0      3          2          1
      staff           1      3          3          1

      Read 1 page, and passed over 0 other files.
      """)
  })
}

test "text moves into an attribute, where a later run finds it" with scenarios {
  rules = "[button]\nrename to cta\nrename attribute url to href\nmove text to attribute label\n"
  later = """
    [cta]
    change attribute label from "Apply now" to "Apply"
    change attribute label from "Give" to "Donate"
    """

  page = """
    <p>[button url="/apply"]Apply now[/button]</p>
    <p>[button url=/visit ]
      Dean's café  &amp; shop
    [/button] today</p>
    [button]Give[/button]
    """

  with_site(rules, [("a.html", page)], () => {
    expect_run("site --rules rules --changes --out new", exit_code: 0, printed: """
      a.html:1:4: [button url="/apply"] -> [cta href="/apply" label="Apply now" /]
      a.html:2:4: [button url=/visit ] -> [cta href=/visit label="Dean's café  &amp; shop" /]
      a.html:5:1: [button] -> [cta label="Give" /]

      tag     enclosing  alone  rewritten  remaining
      button          3      0          3          0

      Read 1 page, and passed over 0 other files.
      """)

    expect read_file("new/pages/a.html") == """
      <p>[cta href="/apply" label="Apply now" /]</p>
      <p>[cta href=/visit label="Dean's café  &amp; shop" /] today</p>
      [cta label="Give" /]
      """

    write_file("later", later)
    expect_run("new/pages --rules later --changes", exit_code: 0, printed: """
      a.html:1:4: [cta href="/apply" label="Apply now" /] -> [cta href="/apply" label="Apply" /]
      a.html:3:1: [cta label="Give" /] -> [cta label="Donate" /]

      tag  enclosing  alone  rewritten  remaining
      cta          0      3          2          1

      Read 1 page, and passed over 0 other files.
      """)
  })
}

test "moved text comes before additions, and a default applies where none moved" with scenarios {
  rules = """
    [button]
    set attribute style to "solid"
    default attribute label to "More"
    move text to attribute label
    allow no text
    allow attributes url label style
    """

  page = """
    [button url=a]Apply[/button]
    [button url=b][/button]
    [button url=c] [/button]
    [button url=d /]
    [button url=e label=Visit /]
    """

  with_site(rules, [("a.html", page)], () => {
    expect_run("site --rules rules --changes", exit_code: 0, printed: """
      a.html:1:1: [button url=a] -> [button url=a label="Apply" style="solid" /]
      a.html:2:1: [button url=b] -> [button url=b style="solid" label="More" /]
      a.html:3:1: [button url=c] -> [button url=c style="solid" label="More" /]
      a.html:4:1: [button url=d /] -> [button url=d style="solid" label="More" /]
      a.html:5:1: [button url=e label=Visit /] -> [button url=e label=Visit style="solid" /]

      tag     enclosing  alone  rewritten  remaining
      button          3      2          5          0

      Read 1 page, and passed over 0 other files.
      """)
  })
}

test "tags whose text moves are renamed and grouped like any others" with scenarios {
  rules = """
    [staff]
    rename to person
    name values id
    move text to attribute fullName
    group 2 or more in people
    [center]
    unwrap
    """

  page = """
    [center]
    [staff 12]Ann Lee[/staff]
    [staff 13]Bo Wu[/staff]
    [/center]
    and [staff id=14][/staff]
    <code>[staff id=1]Name[/staff]</code>
    """

  with_site(rules, [("a.html", page)], () => {
    expect_run("site --rules rules --changes", exit_code: 1, printed: """
      a.html:1:1: [center] -> (unwrapped)
      a.html:2:1: [staff 12] -> [person id=12 fullName="Ann Lee" /] in [people]
      a.html:3:1: [staff 13] -> [person id=13 fullName="Bo Wu" /] in [people]
      a.html:5:5: [staff id=14] -> [person id=14 /]

      a.html:6:7: left [staff] alone: it's in an HTML comment or in code

      tag     enclosing  alone  rewritten  remaining
      center          1      0          1          0
      staff           4      0          3          1

      Read 1 page, and passed over 0 other files.
      """)
  })
}

test "a rule that can't move text exits with 2" with scenarios {
  (other, message) = each(
    ("move text to attribute title", "3: this repeats or contradicts an earlier line of the rule"),
    ("unwrap", "1: an unwrapped tag is removed, so its text can't move to an attribute"),
    ("allow attributes url", "1: this rule writes an attribute that it doesn't allow"),
    (
      `set attribute LABEL to "More"`,
      "1: the attribute that text moves to can't have a set, a change or allow values",
    ),
  )

  with_site(tab_rule, small_site, () => {
    write_file("rules", "[button]\nmove text to attribute label\n{other}\n")
    write_file("site/a.html", "[button]Apply[/button]\n")
    expect run_command("site --rules rules --changes") == refusal("rules:{message}")
  })
}

const video_rule = "[video]\nrename to media\n"

test "a phrase or a link is left alone, though it has an equals sign or an address" with scenarios {
  html = """
    Tides [video available at https://uni.example/talks/].
    [video of the proof that E = mc2]
    [video id=1 autoplay] [video intro.mp4 /] [video url=/talks/]
    [video id=2](new)
    """

  markdown = """
    See the [video of the n=30 trial](/t.mp4).
    See [video n=30](/t.mp4).
    [video id=3] (new)
    """

  with_site(video_rule, [("a.html", html), ("b.md", markdown)], () => {
    expect_run("site --rules rules --changes", exit_code: 1, printed: """
      a.html:3:1: [video id=1 autoplay] -> [media id=1 autoplay]
      a.html:3:23: [video intro.mp4 /] -> [media intro.mp4 /]
      a.html:3:43: [video url=/talks/] -> [media url=/talks/]
      a.html:4:1: [video id=2] -> [media id=2]
      b.md:3:1: [video id=3] -> [media id=3]

      a.html:1:7: left [video] alone: it may be prose
      a.html:2:1: left [video] alone: it may be prose
      b.md:1:9: left [video] alone: it may be prose
      b.md:2:5: left [video] alone: it may be prose

      tag    enclosing  alone  rewritten  remaining
      video          0      9          5          4

      Read 2 pages, and passed over 0 other files.
      """)
  })
}

test "a second subscript or a link's label may be prose, whatever the rule allows" with scenarios {
  html = """
    [video x7 size=big] [video https://uni.example/talks/]
    <input name="items[0][video]"> x[a][b][video]
    [u]new[/u][video] [1][video]
    """

  markdown = """
    See the [video of the n=30 trial](/t.mp4) and [video on E=mc2].

    [video on E=mc2]: /e.mp4
    """

  rules = "{video_rule}may have unnamed values\nmay be a bare word\n"
  with_site(rules, [("a.html", html), ("b.md", markdown)], () => {
    expect_run("site --rules rules --changes", exit_code: 1, printed: """
      a.html:1:1: [video x7 size=big] -> [media x7 size=big]
      a.html:1:21: [video https://uni.example/talks/] -> [media https://uni.example/talks/]
      a.html:3:11: [video] -> [media]
      a.html:3:22: [video] -> [media]

      a.html:2:22: left [video] alone: it may be prose
      a.html:2:39: left [video] alone: it may be prose
      b.md:1:9: left [video] alone: it may be prose
      b.md:1:47: left [video] alone: it may be prose
      b.md:3:1: left [video] alone: it may be prose

      tag    enclosing  alone  rewritten  remaining
      u              1      0          0          1
      video          0      9          4          5

      Read 2 pages, and passed over 0 other files.
      """)
  })
}

test "a tag whose bracket Markdown escapes is a sample" with scenarios {
  markdown = """
    To add one, type \\[video id=7\\].
    Or \\[video id=8], or [video id=9\\].
    [video id=10]
    [note]End it with \\[/note].
    """

  rules = "{video_rule}set attribute size to \"big\"\n[note]\nrename to callout\n"
  with_site(rules, [("a.md", markdown), ("b.html", `C:\[video id=11]`)], () => {
    expect_run("site --rules rules --changes", exit_code: 1, printed: """
      a.md:3:1: [video id=10] -> [media id=10 size="big"]
      b.html:1:4: [video id=11] -> [media id=11 size="big"]

      a.md:1:19: left [video] alone: it's in an HTML comment or in code
      a.md:2:5: left [video] alone: it's in an HTML comment or in code
      a.md:2:22: left [video] alone: it's in an HTML comment or in code
      a.md:4:1: left [note] alone: it's in an HTML comment or in code

      tag    enclosing  alone  rewritten  remaining
      note           1      0          0          1
      video          0      5          2          3

      Read 2 pages, and passed over 0 other files.
      """)
  })
}

test "a fenced sample in a list or a quote is kept and reported" with scenarios {
  listed = "1. ```\n   [video id=1]\n   ```\n\n[video id=2]\n\n"
    + "```\n> ```\n- ```\n[video id=3]\n```\n\n[video id=4]\n"
  quoted = "> - ~~~text\n>   [video id=5]\n>   ~~~\n\n[video id=6]\n\n-~~~\n[video id=7]\n"
  with_site(video_rule, [("a.md", listed), ("b.md", quoted)], () => {
    expect_run("site --rules rules --changes", exit_code: 1, printed: """
      a.md:5:1: [video id=2] -> [media id=2]
      a.md:13:1: [video id=4] -> [media id=4]
      b.md:5:1: [video id=6] -> [media id=6]
      b.md:8:1: [video id=7] -> [media id=7]

      a.md:2:4: left [video] alone: it's in an HTML comment or in code
      a.md:10:1: left [video] alone: it's in an HTML comment or in code
      b.md:2:5: left [video] alone: it's in an HTML comment or in code

      tag    enclosing  alone  rewritten  remaining
      video          0      7          4          3

      Read 2 pages, and passed over 0 other files.
      """)
  })
}

test "text that has a bracket stays, and its tag is reported" with scenarios {
  page = """
    [button url=a]Form [PDF][/button]
    [button url=b]Fees [1][/button]
    [button url=c]Type [[icon name=x]] here[/button]
    [button url=d]Form (PDF)[/button]
    """

  with_site("[button]\nmove text to attribute label\n", [("a.html", page)], () => {
    expect_run("site --rules rules --changes", exit_code: 1, printed: """
      a.html:4:1: [button url=d] -> [button url=d label="Form (PDF)" /]

      a.html:1:1: left [button] alone: its rule would lose the text that it encloses
      a.html:2:1: left [button] alone: its rule would lose the text that it encloses
      a.html:3:1: left [button] alone: its rule would lose the text that it encloses

      tag     enclosing  alone  rewritten  remaining
      button          4      0          1          3

      Read 1 page, and passed over 0 other files.
      """)
  })
}

test "a named attribute in code, or a stray closing tag, shows a widget" with scenarios {
  partly_code = `[source lang="js"]<pre>x = 1[/source]</pre>`
  others = """
    Fees [sic] [/accordion]
    <!-- [gallery id=1] -->
    <code>[b]x[/b] [/i] a[href]</code>
    """

  with_site("", [("a.html", partly_code), ("b.html", others)], () => {
    expect_run("site", exit_code: 0, printed: """
      tag        enclosing  alone  rewritten  remaining
      accordion          0      1          0          1
      gallery            0      1          0          1
      source             1      0          0          1

      Read 2 pages, and passed over 0 other files.
      """)
  })
}

test "uses in code don't show that a tag stands alone" with scenarios {
  pages: List<(Str, Str)> = [
    ("a.html", "[tab title=a]Fees[/tab]"),
    ("b.html", "<code>[tab title=b] [tab title=c]</code>"),
    ("c.html", "[tab title=d]Dates"),
  ]

  with_site("[tab]\nrename to panel\n", pages, () => {
    expect_run("site --rules rules --changes", exit_code: 1, printed: """
      a.html:1:1: [tab title=a] -> [panel title=a]

      b.html:1:7: left [tab] alone: it's in an HTML comment or in code
      b.html:1:21: left [tab] alone: it's in an HTML comment or in code
      c.html:1:1: left [tab] alone: it's never closed, though this tag usually encloses text

      tag  enclosing  alone  rewritten  remaining
      tab          1      3          1          3

      Read 3 pages, and passed over 0 other files.
      """)
  })
}
