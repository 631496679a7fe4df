// Builds Markdown pages whose code is known, and compares each with its twin in HTML.
import csv
import system { FakeDisk }
import ./rules_file

table Written | text: Str {
  widget      | "[map id=1]"
  opener      | "[tab id=1]"
  closer      | "[/tab]"
  member      | "[tab /]"
  parent      | "[tabs]"
  parent_end  | "[/tabs]"
  unknown     | "[new id=1]"
  quoted      | `[map id="1"]`
  word        | "[new]"
}

// What goes before and after a tag. Each is code that holds things which don't end it.
table Wrapper   | start: Str                  | end: Str {
  span          | "`"                         | "`"
  longer_runs   | "`a `` ~~~ <code>"          | "```b`"
  shorter_runs  | "```a ` <!-- `` "           | "```"
  two_lines     | "``a\n "                    | "\na``"
  fence         | "\n```text\n\n<pre> `"      | "\n```\n"
  indented      | "\n \t~~~\n```\n~~~ a\n"    | "\n\t ~~~~ \n"
  long_fence    | "\n````\n```\n~~~~\na ````" | "\n````\n"
  fence_heading | "\n~~~ "                    | "\n~~~\n"
  after_stray   | "a`\n~~~\n`"                | "\n~~~\n"
  comment       | "<!-- `\n```\n"             | "-->"
  element       | "<code>``\n~~~\n"           | "</code>"
}

// None of these begins any code.
table Plain    | text: Str {
  paragraph    | "\n\n"
  indent       | "\n\n    "
  stray        | "It`s\n \t\n"
  unequal_runs | "a`` b```\n\n"
  short_fence  | "\n~~\n"
  late_fence   | "a ~~~\n"
  no_fence     | "\n``` a`\n~~~ a``\n\n"
}

type Brackets = left | right | both

type Piece =
  | live(Written)
  | sample(Wrapper, Written)
  | backslashed(Brackets, Written)
  | plain(Plain)

// Only a value can come before a backslashed right bracket, since \[new\] is no tag.
fn with_backslashes(brackets: Brackets, tag: Str) -> Text {
  if brackets is :left or not tag.has('=') { return `\` + tag }
  (if brackets is :both { `\` } else { "" }) + tag.replace("]", `\]`)
}

fn markdown(piece: Piece) -> Text {
  match piece {
    :live(tag) => tag.text
    :sample(wrapper, tag) => "." + wrapper.start + tag.text + wrapper.end
    :backslashed(brackets, tag) => with_backslashes(brackets, tag.text)
    :plain(plain) => "." + plain.text
  }
}

fn html(piece: Piece) -> Text {
  match piece {
    :live(tag) => tag.text
    :sample(_, tag) | :backslashed(_, tag) => "<code>{tag.text}</code>"
    :plain(_) => "."
  }
}

// Returns the revised page's tags, and all that's listed apart from where it is.
fn outcome(name: Str, page: Str) -> List<Text> {
  io.remove_tree("site")
  io.make_folders("site")
  io.save("site/{name}", page)

  rules = rules_file.parse("[map]\nrename to campus\n[tab]\nrename to panel\ngroup in tabs")
  var lines = List<Text>()
  listed = scan("site", ["md", "markdown", "html", "txt"])
    .migrate(rules, lists_changes: false, (_, revised) => {
      lines += revised.utf8_lossy().split('[').list()[1..].map(rest => copy rest.cut(']').0)
    })

  rows = csv.rows(listed.remaining_csv(), ',') + csv.rows(listed.prose_csv(), ',')
  lines + rows.map(row => row[3..].join(",")) + [listed.summary()]
}

with Fs, Disk, FileInfo, FileControl = FakeDisk.new()

test "Markdown's code is treated just as HTML's is" (pieces: List<Piece>) {
  page = pieces.map(markdown).join("").replace("\n", each("\n", "\r\n", "\r"))
  expect outcome("a.md", page).map(line => line.replace(`\`, ""))
    == outcome("a.html", pieces.map(html).join(""))
}

test "backticks and fences are code just in a page that's named as Markdown" {
  (name, is_markdown) = each(
    ("a.md", true),
    ("a.Md", true),
    ("a.MARKDOWN", true),
    ("a.txt", false),
    ("a.md.html", false),
  )

  page = each("`[map id=1]`", "```\n[map id=1]", "\u{feff}~~~\n[map id=1]")
  expect outcome(name, page)[0] == if is_markdown { "map id=1" } else { "campus id=1" }
}
