import ./helpers { migrated }

const site_rules = """
  [tab]
  allow no attributes
  group in tabs
  [tabset]
  rename to tabs
  allow no attributes
  [staff]
  group 2 or more in people
  may be a bare word
  [dean]
  group in people
  may be a bare word
  [center]
  unwrap
  """

fn grouped(page: Str) -> Text { migrated(site_rules, page) }

test "neighbors share a container, and keep the whitespace between them" {
  gap = each("", " ", "\r\n\r\n\t")
  expect grouped(" [tab]a[/tab]{gap}[tab]b[/tab] ")
    == " [tabs][tab]a[/tab]{gap}[tab]b[/tab][/tabs] "
}

test "anything else between them ends the group" {
  gap = each(" or ", "<br>", "&nbsp;", "\u{a0}", "<!-- -->", "[sic]", "[tab x=1]left[/tab]")
  expect grouped("[tab]a[/tab]{gap}[tab]b[/tab]")
    == "[tabs][tab]a[/tab][/tabs]{gap}[tabs][tab]b[/tab][/tabs]"
}

test "a group stays inside its parent" {
  expect grouped("[tab][tab/][/tab][tab/]") == "[tabs][tab][tabs][tab/][/tabs][/tab][tab/][/tabs]"
}

test "two groups may touch" {
  expect grouped("[tab/][dean]") == "[tabs][tab/][/tabs][people][dean][/people]"
}

test "a run needs to be large enough for one of its members" {
  expect grouped("[staff]") == "[staff]"
  expect grouped("[staff] [staff]") == "[people][staff] [staff][/people]"
  expect grouped("[staff] [dean]") == "[people][staff] [dean][/people]"
}

test "tags that already have their container don't get another" {
  expect grouped(
    each("[tabs][tab/][/tabs]", "[tabset][tab/][/tabset]", "[tabs][center][tab/][/center][/tabs]")
  ) == "[tabs][tab/][/tabs]"
  expect grouped("[tabset x=1][tab/][/tabset]") == "[tabset x=1][tab/][/tabset]"
}

test "a container that's commented out doesn't hold its neighbors" {
  expect grouped("<!-- [tabs] -->[tab/]<!-- [/tabs] -->")
    == "<!-- [tabs] -->[tabs][tab/][/tabs]<!-- [/tabs] -->"
}

test "a pair of tags in comments or code changes nothing about the group between them" {
  (hide, show) = each(("<!--", "-->"), ("<code>", "</code>"))
  name = each("tabs", "tabset", "row", "center")
  parent = each("tabs", "row")
  start = "{hide}[{name}]{show}"
  end = "{hide}[/{name}]{show}"
  expect grouped("[{parent}]{start}[tab/]{end}[/{parent}]").replace(start, "").replace(end, "")
    == grouped("[{parent}][tab/][/{parent}]")
}
