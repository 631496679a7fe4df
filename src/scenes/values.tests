// Rules that name, change, add and allow values.
import server/scenarios { run_command, write_file }
import ./setup { expect_run, refusal, with_site }

test "unnamed values are named, and can then be changed" with scenarios {
  rules = """
    [youtube]
    rename to video
    may have unnamed values
    name values id size
    change attribute size from "big" to "large"
    set attribute host to "youtube"
    allow attributes id size host
    [map]
    name values site
    """

  page = """
    [youtube x7]
    [youtube "y 8" big]
    [youtube x7 big loud]
    [youtube x7 id=z9]
    [youtube id=z9]
    [map not to scale]
    """

  with_site(rules, [("a.html", page)], () => {
    expect_run("site --rules rules --changes", exit_code: 1, printed: """
      a.html:1:1: [youtube x7] -> [video id=x7 host="youtube"]
      a.html:2:1: [youtube "y 8" big] -> [video id="y 8" size=large host="youtube"]
      a.html:5:1: [youtube id=z9] -> [video id=z9 host="youtube"]

      a.html:3:1: left [youtube] alone: its rule would lose loud
      a.html:4:1: left [youtube] alone: its rule would give two attributes the name id, and lose one
      a.html:6:1: left [map] alone: it may be prose

      tag      enclosing  alone  rewritten  remaining
      map              0      1          0          1
      youtube          0      5          3          2

      Read 1 page, and passed over 0 other files.
      """)
  })
}

test "two values can be swapped, and one gains quotes only if it needs them" with scenarios {
  rules = """
    [map]
    change attribute site from "north" to "south"
    change attribute site from "south" to "north"
    change attribute site from "dean" to "Dean's office"
    change attribute site from "none" to ""
    change attribute site from "old" to "/maps/old/"
    """

  page = """
    [map site=north]
    [map site='south' zoom=north]
    [map site='dean']
    [map site=none/]
    [map site=old]
    [map site=east]
    """

  with_site(rules, [("a.html", page)], () => {
    expect_run("site --rules rules --changes", exit_code: 0, printed: """
      a.html:1:1: [map site=north] -> [map site=south]
      a.html:2:1: [map site='south' zoom=north] -> [map site='north' zoom=north]
      a.html:3:1: [map site='dean'] -> [map site="Dean's office"]
      a.html:4:1: [map site=none/] -> [map site=""/]
      a.html:5:1: [map site=old] -> [map site="/maps/old/"]

      tag  enclosing  alone  rewritten  remaining
      map          0      6          5          1

      Read 1 page, and passed over 0 other files.
      """)
  })
}

test "values are translated after renaming, and the others have to be allowed" with scenarios {
  rules = """
    [notice]
    allow values tone "danger" "info"
    change attribute tone from "red" to "danger"
    change attribute TONE from "#f00" to "danger"
    default attribute tone to "info"
    rename attribute type to tone
    rename to callout
    """

  page = """
    [notice type="red"]a[/notice]
    [notice Type = '#f00' id=2]b[/notice]
    [notice type=info]c[/notice]
    [notice]d[/notice]
    [notice type="Red"]e[/notice]
    [notice type=red type=pink]f[/notice]
    [notice type=red tone=info]g[/notice]
    """

  with_site(rules, [("a.html", page)], () => {
    expect_run("site --rules rules --changes", exit_code: 1, printed: """
      a.html:1:1: [notice type="red"] -> [callout tone="danger"]
      a.html:2:1: [notice Type = '#f00' id=2] -> [callout tone = 'danger' id=2]
      a.html:3:1: [notice type=info] -> [callout tone=info]
      a.html:4:1: [notice] -> [callout tone="info"]

      a.html:5:1: left [notice] alone: its rule would lose type="Red"
      a.html:6:1: left [notice] alone: its rule would lose type=pink
      a.html:7:1: left [notice] alone: its rule would give two attributes the name tone, and lose one

      tag     enclosing  alone  rewritten  remaining
      notice          7      0          4          3

      Read 1 page, and passed over 0 other files.
      """)
  })
}

test "attributes are set or given defaults, and a second run changes nothing" with scenarios {
  rules = """
    [warning]
    rename to callout
    set attribute tone to "danger"
    default attribute title to "Step #1: take care"  # the editor's "title" wins
    [callout]
    set attribute tone to "danger"
    """

  page = """
    [warning]Closed[/warning]
    [warning title='Ice' ]Slippery[/warning]
    [warning TONE=danger]Gas[/warning]
    [warning tone="mild"]Wet[/warning]
    This is a [warning] to all.
    """

  with_site(rules, [("a.html", page)], () => {
    expect_run("site --rules rules --changes --out new", exit_code: 1, printed: """
      a.html:1:1: [warning] -> [callout tone="danger" title="Step #1: take care"]
      a.html:2:1: [warning title='Ice' ] -> [callout title='Ice' tone="danger" ]
      a.html:3:1: [warning TONE=danger] -> [callout TONE=danger title="Step #1: take care"]

      a.html:4:1: left [warning] alone: its rule would lose tone="mild"
      a.html:5:11: left [warning] alone: it's either prose or never closed

      tag      enclosing  alone  rewritten  remaining
      warning          4      1          3          2

      Read 1 page, and passed over 0 other files.
      """)

    expect_run("new/pages --rules rules --changes", exit_code: 1, printed: """
      a.html:4:1: left [warning] alone: its rule would lose tone="mild"
      a.html:5:11: left [warning] alone: it's either prose or never closed

      tag      enclosing  alone  rewritten  remaining
      callout          3      0          0          3
      warning          1      1          0          2

      Read 1 page, and passed over 0 other files.
      """)
  })
}

test "a bad value in a rule exits with 2" with scenarios {
  bracketed = """
    [tip]
    set attribute tone to "info"
    default attribute title to "See [1]"
    """

  misspelled = """
    [notice]
    allow values tone "danger" "info"
    change attribute tone from "red" to "dnager"
    """

  with_site(bracketed, [("a.html", "No widgets")], () => {
    expect run_command("site --rules rules --changes") == refusal(
      "rules:3: a value goes in double quotes, and has no double quote or square bracket inside"
    )
    write_file("rules", misspelled)
    expect run_command("site --rules rules --changes")
      == refusal("rules:1: this rule writes a value that it doesn't allow")
  })
}
