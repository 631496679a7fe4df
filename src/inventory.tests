import ./helpers { migration_of }

fn inventory_of(page: [u8], page_name: Str = "a.html") -> Inventory {
  rules = "[center]\nunwrap\n[tab]\ngroup in tabs\n[sitemap]\nmay be a bare word"
  var inventory = Inventory()
  inventory.add_page(page_name, page, migration_of(rules, page))
  inventory
}

fn cells(text: Str) -> List<Text> { csv.rows(text, ',').map(row => row.join(",")) }

const sample = "[tab/] [sic]\r\né [center x=1][map id=2][/center]\n[center]a[/center] [sitemap]"

test "each shortcode that wasn't rewritten is listed, with its place and the reason" {
  expect cells(inventory_of(sample).remaining_csv()) == [
    "page,line,column,tag,form,status,reason,text",
    "a.html,2,3,center,enclosing,left alone,its rule would lose x=1,[center x=1]",
    "a.html,2,15,map,alone,no rule,,[map id=2]",
    "a.html,3,20,sitemap,alone,nothing to change,,[sitemap]",
  ]
}

test "what was taken for prose is listed apart" {
  expect cells(inventory_of(sample).prose_csv())[1..] == ["a.html,1,8,sic,alone,prose,,[sic]"]
}

test "only a tag that was left alone gets a warning" {
  expect inventory_of(sample).warnings()
    == ["a.html:2:3: left [center] alone: its rule would lose x=1"]
}

test "the summary counts each tag" {
  expect inventory_of(sample).summary().lines() == [
    "tag      enclosing  alone  rewritten  remaining",
    "center           2      0          1          1",
    "map              0      1          0          1",
    "sitemap          0      1          0          1",
    "tab              0      1          1          0",
  ]
}

test "a page can't control the terminal or run a spreadsheet's formula" {
  inventory = inventory_of("[center x='\u{1b}c\n']a[/center]", page_name: "=1.html")
  expect inventory.warnings()[0].bytes.all(byte => byte >= ' ')
  expect csv.rows(inventory.remaining_csv(), ',')[1][0] == "'=1.html"
}
