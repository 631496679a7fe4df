// Tags that a page only shows, in code or behind backslashes.
import server/scenarios { read_file }
import ./setup { expect_run, with_site }

test "a sample in Markdown's backticks or fences is kept and reported" with scenarios {
  samples = "Type `[map id=1]` or ``a ` [map id=2]``.\n\n```text\n[map id=3]\n\n```\n"
  pages: List<(Str, Str)> = [
    ("guide.md", "{samples}[map id=4]\n"),
    ("old.html", "<p>Type `[map id=5]`.</p>\n"),
  ]

  with_site("[map]\nrename to campus\n", pages, () => {
    expect_run("site --rules rules --out new", exit_code: 1, printed: """
      guide.md:1:7: left [map] alone: it's in an HTML comment or in code
      guide.md:1:28: left [map] alone: it's in an HTML comment or in code
      guide.md:4:1: left [map] alone: it's in an HTML comment or in code

      tag  enclosing  alone  rewritten  remaining
      map          0      5          2          3

      Read 2 pages, and passed over 0 other files.
      """)

    expect read_file("new/pages/guide.md") == "{samples}[campus id=4]\n"
    expect read_file("new/pages/old.html") == "<p>Type `[campus id=5]`.</p>\n"
  })
}

test "a lone backtick or an indent protects nothing, and an open fence does" with scenarios {
  text = "It`s here: [map id=1]\n\nIt`s there: [map id=2]\n\n"
    + "The `<code>` element: [map id=3]\n\n    [map id=4]\n\n"
  fenced = "~~~~\n~~~\n[map id=5]\n"
  page = text + fenced
  revised = text.replace("[map", "[campus") + fenced
  with_site("[map]\nrename to campus\n", [("edges.MD", page)], () => {
    expect_run("site --rules rules --out new", exit_code: 1, printed: """
      edges.MD:11:1: left [map] alone: it's in an HTML comment or in code

      tag  enclosing  alone  rewritten  remaining
      map          0      5          4          1

      Read 1 page, and passed over 0 other files.
      """)

    expect read_file("new/pages/edges.MD") == revised
  })
}

test "a fenced sample in a list or a quote is kept and reported" with scenarios {
  listed = "1. ```\n   [video id=1]\n   ```\n\n[video id=2]\n\n"
    + "```\n> ```\n- ```\n[video id=3]\n```\n\n[video id=4]\n"
  quoted = "> - ~~~text\n>   [video id=5]\n>   ~~~\n\n[video id=6]\n\n-~~~\n[video id=7]\n"
  with_site("[video]\nrename to media\n", [("a.md", listed), ("b.md", quoted)], () => {
    expect_run("site --rules rules --changes", exit_code: 1, printed: """
      a.md:5:1: [video id=2] -> [media id=2]
      a.md:13:1: [video id=4] -> [media id=4]
      b.md:5:1: [video id=6] -> [media id=6]
      b.md:8:1: [video id=7] -> [media id=7]

      a.md:2:4: left [video] alone: it's in an HTML comment or in code
      a.md:10:1: left [video] alone: it's in an HTML comment or in code
      b.md:2:5: left [video] alone: it's in an HTML comment or in code

      tag    enclosing  alone  rewritten  remaining
      video          0      7          4          3

      Read 2 pages, and passed over 0 other files.
      """)
  })
}

test "a tag whose bracket Markdown escapes is a sample" with scenarios {
  markdown = """
    To add one, type \\[video id=7\\].
    Or \\[video id=8], or [video id=9\\].
    [video id=10]
    [note]End it with \\[/note].
    """

  rules = "[video]\nrename to media\nset attribute size to \"big\"\n[note]\nrename to callout\n"
  with_site(rules, [("a.md", markdown), ("b.html", `C:\[video id=11]`)], () => {
    expect_run("site --rules rules --changes", exit_code: 1, printed: """
      a.md:3:1: [video id=10] -> [media id=10 size="big"]
      b.html:1:4: [video id=11] -> [media id=11 size="big"]

      a.md:1:19: left [video] alone: it's in an HTML comment or in code
      a.md:2:5: left [video] alone: it's in an HTML comment or in code
      a.md:2:22: left [video] alone: it's in an HTML comment or in code
      a.md:4:1: left [note] alone: it's in an HTML comment or in code

      tag    enclosing  alone  rewritten  remaining
      note           1      0          0          1
      video          0      5          2          3

      Read 2 pages, and passed over 0 other files.
      """)
  })
}

test "doubled brackets hide a tag, and backslashes make a sample in Markdown" with scenarios {
  rules = "[video]\nrename to media\n"
  pages: List<(Str, Str)> = [
    (
      "a.md",
      "[[video id=1]] [[note][video id=2][/note]]\n\\[video id=\"3\"\\] and \\[video\\]\n[video id=4]\n",
    ),
    ("b.html", "\\[video id=\"5\"\\]\n"),
  ]

  with_site(rules, pages, () => {
    expect_run("site --rules rules --changes", exit_code: 1, printed: """
      a.md:3:1: [video id=4] -> [media id=4]

      a.md:2:2: left [video] alone: it's in an HTML comment or in code
      b.html:1:2: left [video] alone: its attributes can't be read

      tag    enclosing  alone  rewritten  remaining
      video          0      3          1          2

      Read 2 pages, and passed over 0 other files.
      """)
  })
}
