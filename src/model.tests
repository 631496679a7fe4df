// Compares whole migrations with a model that works on a tree, and so never has to read a tag.
import ./helpers { migration_of }

const rules = """
  [notice]
  rename to callout
  rename attribute type to tone
  [center]
  unwrap
  [tab]
  allow attributes type
  group in tabs
  [staff]
  rename to person
  allow no text
  group 2 or more in people
  may stand alone
  [dean]
  rename to person
  group 2 or more in people
  may be a bare word
  [tutor]
  rename to person
  group 2 or more in people
  """

table Prose  | text: Str                 | is_blank: Bool {
  space      | " "                       | true
  line_break | "\r\n"                    | true
  words      | " café "                  | false
  markup     | "<br>&nbsp;"              | false
  brackets   | " [1] [sic] [[tab]] ] [ " | false
}

table Attributes | text: Str {
  bare           | ""
  kind           | " type='a [b]'"
  tone           | "\ntone = c "
  both           | ` tone="" type=d`
}

table Name      | text: Str {
  notice        | "notice"
  center        | "center"
  tab           | "tab"
  tabs          | "tabs"
  staff         | "staff"
  unclear_staff | "staff"
}

type Word = dean | tutor

type Node =
  | prose(Prose)
  | word(Word)
  | card(Attributes, has_slash: Bool, is_unclear: Bool)
  | pair(Name, Attributes, List<Node>)

fn source(nodes: [Node]) -> Text {
  nodes
    .map(node => match node {
      :prose(prose) => "{prose.text}"
      :word(word) => "[{word.name}]"
      :card(attributes, has_slash, _) =>
        "[staff id=1{attributes.text}{if has_slash { "/" } else { "" }}]"
      :pair(name, attributes, inside) =>
        "[{name.text}{attributes.text}]{source(inside)}[/{name.text}]"
    })
    .join("")
}

// Without its slash, a card inside [staff]…[/staff] is written just as another tree would be.
fn close_inner_cards(edit nodes: List<Node>, in_staff: Bool) {
  for edit node in nodes {
    match edit node {
      :card(_, has_slash, _) => has_slash = has_slash or in_staff
      :pair(name, _, inside) => close_inner_cards(edit inside, in_staff or name.text == "staff")
      :prose(_) | :word(_) => {}
    }
  }
}

// A bare [staff] that comes after a card might be prose, with the closing tag being the card's.
fn mark_unclear(edit nodes: List<Node>, edit follows_card: Bool) {
  for edit node in nodes {
    if node is :card(_, false, _) { follows_card = true }
    :pair(name, attributes, inside) = edit node else continue
    if name.text == "staff" {
      name = if follows_card and attributes is :bare { :unclear_staff } else { :staff }
    }

    mark_unclear(edit inside, edit follows_card)
  }
}

// If it is prose, the [staff] pairs around it end sooner, and the nearest free card gets closed.
fn mark_rivals(edit nodes: List<Node>, edit spare_closers: Int) {
  for index in reverse 0..nodes.size {
    match edit nodes[index] {
      :card(_, has_slash, is_unclear) => {
        is_unclear = not has_slash and spare_closers > 0
        if is_unclear { spare_closers -= 1 }
      }
      :pair(name, _, inside) => {
        before = spare_closers
        mark_rivals(edit inside, edit spare_closers)
        if name is :unclear_staff { spare_closers += 1 }
        if name is :staff and spare_closers > before { name = :unclear_staff }
      }
      :prose(_) | :word(_) => {}
    }
  }
}

fn is_blank(node: Node) -> Bool { node is :prose(prose) and prose.is_blank }

fn is_left_alone(node: Node) -> Bool {
  if node is :word(:tutor) | :card(_, _, true) { return true }
  :pair(name, attributes, inside) = node else return false
  match name {
    :notice => attributes is :both
    :center => attributes is not :bare
    :tab => attributes is :tone | :both
    :tabs => false
    :unclear_staff => true
    :staff => not inside.all(is_blank)
  }
}

fn left_alone_count(nodes: [Node]) -> Int {
  nodes.count(is_left_alone)
    + nodes.sum(node => if node is :pair(_, _, inside) { left_alone_count(inside) } else { 0 })
}

fn container_of(node: Node, in_tabs: Bool) -> Text? {
  if is_left_alone(node) { return none }
  if node is :word(:dean) | :card(_, _, _) | :pair(:staff, _, _) { return "people" }
  if node is :pair(:tab, _, _) and not in_tabs { "tabs" } else { none }
}

fn expected(nodes: [Node], in_tabs: Bool = false) -> Text {
  first = nodes.first() else return ""
  if container_of(first, in_tabs) is some(container) {
    var end = 1
    for index, node in nodes {
      if container_of(node, in_tabs) == container {
        end = index + 1
      } else if not is_blank(node) {
        break
      }
    }

    if container == "tabs" or end > 1 {
      members = nodes[..end].map(node => expected_node(node, in_tabs)).join("")
      return "[{container}]{members}[/{container}]{expected(nodes[end..], in_tabs)}"
    }
  }

  expected_node(first, in_tabs) + expected(nodes[1..], in_tabs)
}

fn expected_node(node: Node, in_tabs: Bool) -> Text {
  if node is :word(:dean) { return "[person]" }
  if node is :card(_, _, false) { return source([node]).replace("staff", "person") }
  :pair(name, attributes, inside) = node else return source([node])
  if not is_left_alone(node) {
    match name {
      :notice =>
        return "[callout{attributes.text.replace("type", "tone")}]{expected(inside)}[/callout]"
      :center => return expected(inside, in_tabs)
      :staff => return "[person{attributes.text.trim_end()} /]{source(inside)}"
      :tab | :tabs | :unclear_staff => {}
    }
  }

  "[{name.text}{attributes.text}]{expected(inside, in_tabs: name is :tabs)}[/{name.text}]"
}

test "a well-formed page is migrated as the model says" (generated: List<Node>) {
  var nodes = copy generated, follows_card = false, spare_closers = 0
  close_inner_cards(edit nodes, in_staff: false)
  mark_unclear(edit nodes, edit follows_card)
  mark_rivals(edit nodes, edit spare_closers)
  done = migration_of(rules, source(nodes))
  expect done.revised.utf8_lossy() == expected(nodes)
  expect done.findings.count(found => found.verdict is :refused(_) | :doubted(_))
    == left_alone_count(nodes)

  // A second run has nothing to do, unless the first one cleared up a doubt or emptied a tag.
  if not done.findings.any(found => found.verdict is :doubted(_) | :refused(:text)) {
    expect migration_of(rules, done.revised).revised == done.revised
  }
}
