import ./helpers { migrated, migration_of }

const site_rules = """
  [notice]
  rename to callout
  rename attribute type to tone
  [center]
  unwrap
  [staff]
  rename to person
  allow no text
  """

test "nested shortcodes are rewritten, and the prose around them isn't" {
  expect migrated(
    site_rules,
    "[1] [center][notice type=a]Its [sic]\r\n[/notice][/center] [notice how]]",
  ) == "[1] [callout tone=a]Its [sic]\r\n[/callout] [notice how]]"
}

test "a tag that's left alone doesn't hold back the ones inside it" {
  expect migrated(site_rules, "[center x=1][notice]a[/notice][/center]")
    == "[center x=1][callout]a[/callout][/center]"
}

test "a tag gets one rule, and not the rule for its new name too" {
  expect migrated("[a]\nrename to b\n[b]\nrename to a", "[a][b]x[/b][/a]") == "[b][a]x[/a][/b]"
}

test "a tag gets a slash if it loses its closing tag, or could take another's" {
  expect migrated(site_rules, "[staff id=1]") == "[person id=1]"
  expect migrated(site_rules, "[staff id=1\n] [/staff]") == "[person id=1\n/] "
  expect migrated(site_rules, "[person][staff id=1]x[/person]")
    == "[person][person id=1 /]x[/person]"
  expect migrated(site_rules, "[staff id=1]x[/person]") == "[person id=1 /]x[/person]"
}

test "a tag is left alone if its new closing tag could go to another" {
  page = each(
    "[notice]a [callout] b[/notice]",
    "[callout] [notice]a[/notice]",
    "[notice][/callout][/notice]",
  )
  expect migrated(site_rules, page) == page
  expect migration_of(site_rules, page).findings
    .any(found => found.verdict is :doubted(:name_clash))
}
