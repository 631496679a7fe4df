import ./helpers { migration_of }

fn inventory_of(page: [u8], page_name: Str = "a.html") -> Inventory {
  rules = "[center]\nunwrap\n[tab]\ngroup in tabs\n[sitemap]\nmay be a bare word"
  var inventory = Inventory(lists_changes: true)
  inventory.add_page(page_name, page, migration_of(rules, page))
  inventory
}

fn cells(text: Str) -> List<Text> { csv.rows(text, ',').map(row => row.join(",")) }

const sample = "[tab/] [sic]\r\né [center x=1][map id=2][/center]\n[center]a[/center] [sitemap]"

test "each shortcode that wasn't rewritten is listed, with its place and the reason" {
  expect cells(inventory_of(sample).remaining_csv()) == [
    "page,line,column,tag,form,status,reason,text",
    "a.html,2,3,center,enclosing,left alone,its rule would lose x=1,[center x=1]",
    "a.html,2,15,map,alone,no rule,,[map id=2]",
    "a.html,3,20,sitemap,alone,nothing to change,,[sitemap]",
  ]
}

test "a tag with no rule is listed with any doubt about it, and gets no warning" {
  inventory = inventory_of("[map id=2]<pre>[map id=3]</pre>")
  expect cells(inventory.remaining_csv())[1..] == [
    "a.html,1,1,map,alone,no rule,,[map id=2]",
    "a.html,1,16,map,alone,no rule,it's in an HTML comment or in code,[map id=3]",
  ]

  expect inventory.warnings().is_empty()
}

test "a damaged tag with no rule is in the inventory, and not among the prose" {
  inventory = inventory_of(`[map id=“2”] [see <a href="x">here</a>]`)
  expect cells(inventory.remaining_csv())[1..]
    == ["a.html,1,1,map,alone,no rule,its attributes can't be read,[map"]
  expect cells(inventory.prose_csv())[1..] == ["a.html,1,14,see,alone,prose,,[see"]
}

table Piece     | text: Str                | is_listed: Bool {
  unix_break    | "\n"                     | false
  windows_break | "\r\n"                   | false
  words         | "é\t語 "                 | false
  prose         | "[sic]"                  | false
  rewritten     | "[tab\n/]"               | false
  refused       | "[center\nx=é][/center]" | true
  no_rule       | "[map id=2]"             | true
}

test "each entry has its tag's line and column" (pieces: List<Piece>) {
  var page = "", places = List<List<Text>>()
  for piece in pieces {
    lines = page.split('\n').list()
    if piece.is_listed {
      places.push(["{lines.size}", "{lines[lines.size - 1].char_count() + 1}"])
    }

    page += piece.text
  }

  expect csv.rows(inventory_of(page).remaining_csv(), ',')[1..].map(row => copy row[1..3]) == places
}

test "what was taken for prose is listed apart" {
  expect cells(inventory_of(sample).prose_csv())[1..] == ["a.html,1,8,sic,alone,prose,,[sic]"]
}

test "only a tag that was left alone gets a warning" {
  expect inventory_of(sample).warnings()
    == ["a.html:2:3: left [center] alone: its rule would lose x=1"]
}

test "the summary counts each tag" {
  expect inventory_of(sample).summary().lines() == [
    "tag      enclosing  alone  rewritten  remaining",
    "center           2      0          1          1",
    "map              0      1          0          1",
    "sitemap          0      1          0          1",
    "tab              0      1          1          0",
  ]
}

test "a page can't control the terminal or run a spreadsheet's formula" {
  inventory = inventory_of("[center x='\u{1b}c\n']a[/center]", page_name: "=1.html")
  expect inventory.warnings()[0].bytes.all(byte => byte >= ' ')
  expect csv.rows(inventory.remaining_csv(), ',')[1][0] == "'=1.html"
}

test "a change is listed if a tag is only grouped or unwrapped, and not if it stays as it was" {
  expect inventory_of("{sample} [tabs][tab/][/tabs]").change_lines()
    == ["a.html:1:1: [tab/] -> [tab/] in [tabs]", "a.html:3:1: [center] -> (unwrapped)"]
}

test "a change takes one line, and can't control the terminal" {
  page = concat(["[tab\nx='\u{1b}".bytes, [0xe9], "'/]".bytes])
  tag = "[tab\u{fffd}x='\u{fffd}\u{fffd}'/]"
  expect inventory_of(page, page_name: "a\tb").change_lines()
    == ["a\u{fffd}b:1:1: {tag} -> {tag} in [tabs]"]
}
