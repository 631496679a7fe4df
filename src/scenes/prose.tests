// Bare words, phrases, links and subscripts that have a widget's name.
import server/scenarios { read_file }
import ./setup { expect_run, with_site }

test "a word in brackets is left alone and reported, though a widget has its name" with scenarios {
  prose = """
    <li>Tidal power <a href="talk.mp4">[video]</a></li>
    <p>"All the [staff] were kind."</p>

    """

  rules = "[video]\nrename to media\n[staff]\nrename to person\n"
  with_site(rules, [("news.html", "[video src=\"welcome.mp4\"]\n[staff id=7]\n{prose}")], () => {
    expect_run("site --rules rules --out new", exit_code: 1, printed: """
      news.html:3:36: left [video] alone: it may be prose
      news.html:4:13: left [staff] alone: it may be prose

      tag    enclosing  alone  rewritten  remaining
      staff          0      2          1          1
      video          0      2          1          1

      Read 1 page, and passed over 0 other files.
      """)

    expect read_file("new/pages/news.html") == "[media src=\"welcome.mp4\"]\n[person id=7]\n{prose}"
    expect read_file("new/inventory.csv") == """
      \u{feff}page,line,column,tag,form,status,reason,text
      "news.html","3","36","video","alone","left alone","it may be prose","[video]"
      "news.html","4","13","staff","alone","left alone","it may be prose","[staff]"

      """

    // Without their rules, the same words are just prose.
    expect_run("new/pages", exit_code: 0, printed: """
      tag     enclosing  alone  rewritten  remaining
      media           0      1          0          1
      person          0      1          0          1

      Read 1 page, and passed over 0 other files.
      """)
  })
}

test "a tag with a slash isn't a bare word, and one in code keeps that reason" with scenarios {
  rules = "[toc]\nrename to contents\n"
  page = "[toc]\n[toc ]\n[toc /]\n<code>[toc]</code> [sic]\n"
  with_site(rules, [("news.html", page)], () => {
    expect_run("site --rules rules", exit_code: 1, printed: """
      news.html:1:1: left [toc] alone: it may be prose
      news.html:2:1: left [toc] alone: it may be prose
      news.html:4:7: left [toc] alone: it's in an HTML comment or in code

      tag  enclosing  alone  rewritten  remaining
      toc          0      4          1          3

      Read 1 page, and passed over 0 other files.
      """)
  })
}

test "under \"may be a bare word\", the word in a sentence is rewritten too" with scenarios {
  rules = "[toc]\nrename to contents\nmay be a bare word\n"
  page = "[toc]\nSee the [toc] above, and items[toc].\n"
  with_site(rules, [("news.html", page)], () => {
    expect_run("site --rules rules", exit_code: 1, printed: """
      news.html:2:31: left [toc] alone: it may be prose

      tag  enclosing  alone  rewritten  remaining
      toc          0      3          2          1

      Read 1 page, and passed over 0 other files.
      """)
  })
}

test "\"may stand alone\" isn't enough to remove a bare word" with scenarios {
  rules = "[clear]\nunwrap\nmay stand alone\n[gap]\nunwrap\nmay stand alone\nmay be a bare word\n"
  page = "It was [clear] to all.\n[gap]\n"
  with_site(rules, [("news.html", page)], () => {
    expect_run("site --rules rules", exit_code: 1, printed: """
      news.html:1:8: left [clear] alone: it may be prose

      tag    enclosing  alone  rewritten  remaining
      clear          0      1          0          1
      gap            0      1          1          0

      Read 1 page, and passed over 0 other files.
      """)
  })
}

test "a bare word whose tag the site closes is either prose or never closed" with scenarios {
  rules = "[tab]\nrename to panel\n[box]\nrename to card\nmay be a bare word\n"
  page = "[tab]Fees[/tab] [box]Dates[/box]\nPress [tab] and tick the [box].\n"
  with_site(rules, [("news.html", page)], () => {
    expect_run("site --rules rules", exit_code: 1, printed: """
      news.html:2:7: left [tab] alone: it's either prose or never closed
      news.html:2:26: left [box] alone: it's either prose or never closed

      tag  enclosing  alone  rewritten  remaining
      box          1      1          1          1
      tab          1      1          1          1

      Read 1 page, and passed over 0 other files.
      """)
  })
}

test "a bare word isn't a member of a group" with scenarios {
  rules = "[staff]\ngroup 2 or more in people\n"
  page = "[staff id=1] [staff] [staff id=2] [staff id=3]\n"
  with_site(rules, [("news.html", page)], () => {
    expect_run("site --rules rules", exit_code: 1, printed: """
      news.html:1:14: left [staff] alone: it may be prose

      tag    enclosing  alone  rewritten  remaining
      staff          0      4          2          2

      Read 1 page, and passed over 0 other files.
      """)
  })
}

test "a phrase or a link is left alone, though it has an equals sign or an address" with scenarios {
  html = """
    Tides [video available at https://uni.example/talks/].
    [video of the proof that E = mc2]
    [video id=1 autoplay] [video intro.mp4 /] [video url=/talks/]
    [video id=2](new)
    """

  markdown = """
    See the [video of the n=30 trial](/t.mp4).
    See [video n=30](/t.mp4).
    [video id=3] (new)
    """

  with_site("[video]\nrename to media\n", [("a.html", html), ("b.md", markdown)], () => {
    expect_run("site --rules rules --changes", exit_code: 1, printed: """
      a.html:3:1: [video id=1 autoplay] -> [media id=1 autoplay]
      a.html:3:23: [video intro.mp4 /] -> [media intro.mp4 /]
      a.html:3:43: [video url=/talks/] -> [media url=/talks/]
      a.html:4:1: [video id=2] -> [media id=2]
      b.md:3:1: [video id=3] -> [media id=3]

      a.html:1:7: left [video] alone: it may be prose
      a.html:2:1: left [video] alone: it may be prose
      b.md:1:9: left [video] alone: it may be prose
      b.md:2:5: left [video] alone: it may be prose

      tag    enclosing  alone  rewritten  remaining
      video          0      9          5          4

      Read 2 pages, and passed over 0 other files.
      """)
  })
}

test "a second subscript or a link's label may be prose, whatever the rule allows" with scenarios {
  html = """
    [video x7 size=big] [video https://uni.example/talks/]
    <input name="items[0][video]"> x[a][b][video]
    [u]new[/u][video] [1][video]
    """

  markdown = """
    See the [video of the n=30 trial](/t.mp4) and [video on E=mc2].

    [video on E=mc2]: /e.mp4
    """

  rules = "[video]\nrename to media\nmay have unnamed values\nmay be a bare word\n"
  with_site(rules, [("a.html", html), ("b.md", markdown)], () => {
    expect_run("site --rules rules --changes", exit_code: 1, printed: """
      a.html:1:1: [video x7 size=big] -> [media x7 size=big]
      a.html:1:21: [video https://uni.example/talks/] -> [media https://uni.example/talks/]
      a.html:3:11: [video] -> [media]
      a.html:3:22: [video] -> [media]

      a.html:2:22: left [video] alone: it may be prose
      a.html:2:39: left [video] alone: it may be prose
      b.md:1:9: left [video] alone: it may be prose
      b.md:1:47: left [video] alone: it may be prose
      b.md:3:1: left [video] alone: it may be prose

      tag    enclosing  alone  rewritten  remaining
      u              1      0          0          1
      video          0      9          4          5

      Read 2 pages, and passed over 0 other files.
      """)
  })
}

test "a phrase's named attribute can tip the count, or take a closing tag" with scenarios {
  rules = "[tab]\nrename to panel\n[video]\nrename to media\n"
  pages: List<(Str, Str)> = [
    ("a.html", "[tab title=a]Fees[/tab]\n[tab of the n=30 trial]\n"),
    ("b.html", "[tab title=b]Dates\n"),
    ("c.html", "[video id=1]See [video of n=30] here[/video]\n"),
    ("d.html", "[video id=2]See [video of the trial] here[/video]\n"),
  ]

  with_site(rules, pages, () => {
    expect_run("site --rules rules --changes", exit_code: 1, printed: """
      a.html:1:1: [tab title=a] -> [panel title=a]
      b.html:1:1: [tab title=b] -> [panel title=b]
      c.html:1:17: [video of n=30] -> [media of n=30]

      a.html:2:1: left [tab] alone: it may be prose
      c.html:1:1: left [video] alone: it's never closed, though this tag usually encloses text
      d.html:1:1: left [video] alone: it's unclear which tag a closing tag belongs to
      d.html:1:17: left [video] alone: it's unclear which tag a closing tag belongs to

      tag    enclosing  alone  rewritten  remaining
      tab            1      2          2          1
      video          2      2          1          3

      Read 4 pages, and passed over 0 other files.
      """)
  })
}
