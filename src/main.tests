// The command's exit codes, files and options. scenes/ has its tests for each kind of page or rule.
import server/scenarios {
  CommandResult, check_all_or_nothing, check_concurrent, read_file, run_command, write_file,
}
import ./scenes/setup { expect_run, refusal, with_site }

const tab_rule = "[tab]\nrename to panel\ngroup in tabs\n"

const small_site: List<(Str, Str)> = [
  ("index.html", "[tab id=1]a[/tab] [sic] [map id=2]"),
  ("law/FEES.HTM", "No widgets"),
  ("menu.js", "[tab /]"),
]

// What that rule does to that site.
const report = """
  tag  enclosing  alone  rewritten  remaining
  map          0      1          0          1
  tab          1      0          1          0

  Read 2 pages, and passed over 1 other file.

  """

// Exit codes

test "a run that leaves nothing alone exits with 0" with scenarios {
  with_site(tab_rule, small_site, () => {
    expect run_command("site --rules rules") == CommandResult { stdout: report }
  })
}

test "a tag whose rule would lose something is kept, printed and listed" with scenarios {
  page = "[staff id=1 room=2]\n[staff id=1]Dean[/staff]\n[staff id=1 netid=2]\n"
  rules =
    "[staff]\nrename to person\nrename attribute netid to id\nallow attributes id\nallow no text"
  with_site(rules, [("news.html", page)], () => {
    done = run_command("site --rules rules --out new")
    expect done.exit_code == 1
    expect read_file("new/pages/news.html") == page

    listed = read_file("new/inventory.csv") else panic("the run wrote an inventory")
    reasons = [
      "its rule would lose room=2",
      "its rule would lose the text that it encloses",
      "its rule would give two attributes the name id, and lose one",
    ]

    for index, reason in reasons {
      expect done.stdout.lines()[index] == "news.html:{index + 1}:1: left [staff] alone: {reason}"
      expect listed.lines()[index + 1].contains("\"left alone\",\"{reason}\"")
    }
  })
}

test "bad input exits with 2" with scenarios {
  with_site(tab_rule, small_site, () => {
    write_file("twice", "[a]\n[a]")
    expect run_command("site --rules twice") == refusal("twice:2: this tag already has a rule")
    expect run_command("site --rules gone") == refusal("gone: no such file or folder")
    expect run_command("gone") == refusal("gone: no such file or folder")
    expect run_command("site --extension php") == refusal("site: no file's name ends in php")
  })
}

// Which files are pages

test "Markdown and text files are pages, and git's own files aren't" with scenarios {
  with_site(tab_rule, small_site, () => {
    for name in ["a.md", "b.txt", ".git/c.html"] { write_file("site/{name}", "No widgets") }
    expect run_command("site --rules rules")
      == CommandResult { stdout: report.replace("2 pages", "4 pages") }
  })
}

test "other extensions can be chosen" with scenarios {
  with_site(tab_rule, small_site, () => {
    expect run_command("site --extension .js --extension php").stdout
      .ends_with("Read 1 page, and passed over 2 other files.\n")
  })
}

test "a page in UTF-16 is reported, since its tags wouldn't be seen" with scenarios {
  with_site(tab_rule, small_site, () => {
    page: [u8; 4] = each([0xff, 0xfe, '[', 0], [0xfe, 0xff, 0, '['])
    write_file("site/old.html", page)
    expect run_command("site --rules rules")
      == CommandResult { exit_code: 1, stdout: "old.html: skipped: it's in UTF-16\n\n{report}" }
  })
}

// --out

test "the output has every page and the inventory, and the originals are as they were"
    with scenarios {
  with_site(tab_rule, small_site, () => {
    expect run_command("site --rules rules --out new") == CommandResult { stdout: report }
    expect read_file("new/pages/index.html")
      == "[tabs][panel id=1]a[/panel][/tabs] [sic] [map id=2]"
    expect read_file("new/pages/law/FEES.HTM") == "No widgets"
    expect read_file("new/pages/menu.js") is none
    expect read_file("new/inventory.csv") is some(remaining) and remaining.contains("[map id=2]")
    expect read_file("new/prose.csv") is some(prose) and prose.contains("[sic]")
    expect read_file("site/index.html") == "[tab id=1]a[/tab] [sic] [map id=2]"
  })
}

test "the output can't be among the pages, or replace a folder" with scenarios {
  with_site(tab_rule, small_site, () => {
    for out in ["site", "site/new", "site/law/../new"] {
      expect run_command("site --out {out}")
        == refusal("--out has to be outside the folder of pages")
    }

    write_file("taken/notes", "mine")
    expect run_command("site --out taken")
      == CommandResult { exit_code: 3, stderr: "shortcodes: taken: it already exists\n" }
    expect read_file("taken/notes") == "mine"
  })
}

test "whatever fails, the output is whole or absent" with scenarios {
  with_site(tab_rule, small_site, () => check_all_or_nothing("site --rules rules --out new"))
}

test "two runs at once don't mix their output" with scenarios {
  with_site(tab_rule, small_site, () => {
    check_concurrent("site --rules rules --out new", "site --out new", busy: ["busy"])
  })
}

// --changes

test "--changes prints its lines before any warning, and changes nothing else" with scenarios {
  with_site(tab_rule, small_site, () => {
    write_file("site/about.html", "[tab] é [tab /]")
    write_file("site/0.html", [0xff, 0xfe])
    plain = run_command("site --rules rules --out plain")
    expect plain.stdout.starts_with("0.html: skipped")

    stdout = """
      about.html:1:9: [tab /] -> [panel /] in [tabs]
      index.html:1:1: [tab id=1] -> [panel id=1] in [tabs]

      {plain.stdout}
      """

    expect run_command("site --rules rules --changes") == CommandResult { ..plain, stdout }
    expect run_command("site --changes --rules rules --out new")
      == CommandResult { ..plain, stdout }
    for name in ["pages/about.html", "pages/index.html", "inventory.csv", "prose.csv"] {
      expect read_file("new/{name}") == read_file("plain/{name}")
    }
  })
}

test "--changes prints no blank line if nothing was rewritten" with scenarios {
  with_site(tab_rule, small_site, () => {
    expect run_command("site --changes") == run_command("site")
  })
}

test "changes show groups and unwrapping, and an HTML tag gets no new quotes" with scenarios {
  rules = """
    [staff]
    rename to person
    allow no text
    set attribute style to "card"
    group 2 or more in people
    [center]
    unwrap
    [link]
    change attribute id from "5" to "50"
    default attribute lang to "en"
    """

  page = """
    [center]
    [staff id=1][/staff]
    [staff id=2 /]
    [staff id=3 style=row /]
    [staff id=4 /]
    [/center]
    <a href="[link id=5]">Fees</a>
    <a href="[link id='5' lang=cy]">Ffioedd</a>
    [link id=5]
    """

  with_site(rules, [("a.html", page)], () => {
    expect_run("site --rules rules --changes", exit_code: 1, printed: """
      a.html:1:1: [center] -> (unwrapped)
      a.html:2:1: [staff id=1] -> [person id=1 style="card" /] in [people]
      a.html:3:1: [staff id=2 /] -> [person id=2 style="card" /] in [people]
      a.html:5:1: [staff id=4 /] -> [person id=4 style="card" /]
      a.html:8:10: [link id='5' lang=cy] -> [link id='50' lang=cy]
      a.html:9:1: [link id=5] -> [link id=50 lang="en"]

      a.html:4:1: left [staff] alone: its rule would lose style=row
      a.html:7:10: left [link] alone: its rule would put quotes inside an HTML tag

      tag     enclosing  alone  rewritten  remaining
      center          1      0          1          0
      link            0      3          2          1
      staff           1      3          3          1

      Read 1 page, and passed over 0 other files.
      """)
  })
}
