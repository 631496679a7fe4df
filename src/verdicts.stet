// Decides what happens to each shortcode on a page.
import ./doubt { Doubt }
import ./markdown { is_fence_at }
import ./markup { Format }
import ./revision { Loss, Revision, follows_rule, keeps_all, keeps_text, would_lose }
import ./rule { Rule, Rules }
import ./shortcode { Shortcode, was_read_from }
import ./shortcodes
import ./spans { Span, only_whitespace }
import ./survey { Survey }
import ./tags { Tag }

const brackets = ascii_set("[]")

pub type Verdict = prose | no_rule | doubted(Doubt) | refused(Loss) | accepted(Revision)

pub data Finding { shortcode: Shortcode, verdict: Verdict }

pub fn judge_page(page: [u8], format: Format, rules: Rules, survey: Survey) -> List<Finding> {
  claim result.map(finding => finding.shortcode) == shortcodes.find_all(page, format)
  claim every finding in result { loses_nothing(page, rules, finding) }
  claim every finding in result { makes_no_guess(page, format, rules, finding) }
  claim every finding in result { is_justified(page, format, rules, survey, finding) }
  claim moves_no_tag(result)
  claim every finding in result {
    not (finding.gains_quotes() and is_in_html_tag(page, finding.shortcode.tag.span.start))
  }

  found = shortcodes.find_all(page, format)
  layout = layout_of(page, format, found, rules)
  var findings =
    found.map(shortcode => Finding { shortcode, verdict: judge(layout, shortcode, rules, survey) })

  hold_back_new_quotes(edit findings, page)

  // A tag that's held back keeps its old name, which may clash with another's new one.
  while hold_back_clashes(edit findings, rules) {}

  // Holding a tag back keeps both of these. Saying so splits up the slowest proof.
  prove every finding in findings { loses_nothing(page, rules, finding) }
  prove every finding in findings { is_justified(page, format, rules, survey, finding) }
  add_slashes(edit findings, rules)
  proof brackets_keep_tags(page, rules, findings)
  findings
}

// An accepted shortcode keeps its attributes. Unless it's unwrapped, it still encloses any text,
// or has it in an attribute.
pub spec fn loses_nothing(page: [u8], rules: Rules, finding: Finding) -> Bool {
  :accepted(revised) = finding.verdict else return true
  tag = finding.shortcode.tag
  opener = revised.opener else return tag.attributes.is_empty() and not revised.moves_text
  rule = rules.get(tag.name) else return false
  if not keeps_all(rule, tag.attributes, opener.attributes) { return false }
  closer = finding.shortcode.closer else return not revised.moves_text
  if revised.closer is not none { return not revised.moves_text }
  if closer.span.start > page.size { return false }
  content = page[tag.span.end..closer.span.start]
  if revised.moves_text {
    keeps_text(content, opener.attributes, tag.attributes.size)
  } else {
    only_whitespace(content)
  }
}

// No tag vanishes into an attribute's value.
pub spec fn moves_no_tag(findings: [Finding]) -> Bool {
  every outer in findings {
    every inner in findings {
      if outer.verdict is :accepted(revised) and revised.moves_text {
        not encloses_tag_of(outer.shortcode, inner.shortcode)
      }
    }
  }
}

// Each tag begins with a bracket, and text that moves has none.
proof fn brackets_keep_tags(page: [u8], rules: Rules, findings: [Finding]) {
  require every finding in findings { was_read_from(page, finding.shortcode) }
  require every finding in findings { loses_nothing(page, rules, finding) }
  claim moves_no_tag(findings)

  prove every finding in findings {
    page.get(finding.shortcode.tag.span.start) == '['
      and page.get((finding.shortcode.closer else finding.shortcode.tag).span.start) == '['
  }
}

spec fn encloses_tag_of(outer: Shortcode, inner: Shortcode) -> Bool {
  content = outer.content()
  content.start <= inner.tag.span.start < content.end
    or (inner.closer is some(closer) and content.start <= closer.span.start < content.end)
}

// A bare word, a phrase and a Markdown link look just like prose. If one has a rule, it's in doubt,
// unless the rule says that the tag may be a bare word or a phrase.
pub spec fn makes_no_guess(page: [u8], format: Format, rules: Rules, finding: Finding) -> Bool {
  tag = finding.shortcode.tag
  rule = rules.get(tag.name) else return finding.verdict is :prose | :no_rule
  if finding.shortcode.closer is not none or finding.verdict is :doubted(_) { return true }
  if format is :markdown and tag.kind is :opening and page.get(tag.span.end) == '(' { return false }
  if tag.kind is not :opening and not tag.slash_ends_address() { return true }
  first = tag.attributes.first() else return rule.may_be_bare_word
  first.name is not none or rule.may_have_unnamed_values
}

// Says when each verdict may be given. A tag that has a rule, is in no doubt and would lose nothing
// is accepted, unless it's held back to protect the brackets around it.
pub spec fn is_justified(
  page: [u8],
  format: Format,
  rules: Rules,
  survey: Survey,
  finding: Finding,
) -> Bool {
  shortcode = finding.shortcode
  name = shortcode.tag.name
  rule = rules.get(name) else {
    return finding.verdict == if survey.is_shortcode(name) { Verdict.no_rule } else { :prose }
  }

  doubt = survey.doubt(page, format, shortcode, rule)
  content = shortcode.content()
  match finding.verdict {
    :prose | :no_rule => false
    :doubted(:quotes_in_html) if doubt is none =>
      not is_lossy(page, format, shortcode, rule) and is_in_html_tag(page, shortcode.tag.span.start)
    :doubted(reason) =>
      doubt == reason or (doubt is none and reason is :name_clash | :beside_bracket)
    :refused(_) => doubt is none and is_lossy(page, format, shortcode, rule)
    :accepted(revised) => shortcode.doubt is none
      and doubt is none
      and not is_lossy(page, format, shortcode, rule)
      and content.end <= page.size
      and follows_rule(rule, shortcode, page[content.start..content.end], revised)
  }
}

spec fn is_lossy(page: [u8], format: Format, shortcode: Shortcode, rule: Rule) -> Bool {
  content = shortcode.content()
  content.end <= page.size
    and would_lose(
      rule,
      shortcode.tag.attributes,
      page[content.start..content.end],
      format is :markdown and any at in content.start..content.end { is_fence_at(page, at) },
    )
}

// The nearest angle bracket before `position` is a < that's followed by a letter.
spec fn is_in_html_tag(page: [u8], position: Int) -> Bool {
  any start in 0..position {
    page.get(start) == '<'
      and page.get(start + 1) is some('a'..='z' | 'A'..='Z')
      and every later in start + 1..position { page.get(later) is not some('<' | '>') }
  }
}

// A page, with the places on it that can keep a rule from being applied.
type Layout { page: [u8], format: Format, loose_brackets: List<Size>, fences: List<Size> }

// Each kind of place is only looked for if some rule needs it.
fn layout_of(page: [u8], format: Format, found: [Shortcode], rules: Rules) -> Layout {
  claim result.page == page and result.format == format and lists_fences(result, rules)

  var layout = Layout { page, format, loose_brackets: [], fences: [] }
  if rules.any((_, rule) => rule.unwraps) { layout.loose_brackets = loose_brackets(page, found) }
  if format is :markdown and rules.any((_, rule) => rule.text_attribute is not none) {
    layout.fences = markdown.fence_starts(page)
  }

  layout
}

spec fn lists_fences(layout: Layout, rules: Rules) -> Bool {
  are_needed = layout.format is :markdown
    and any _, rule in rules { rule.text_attribute is not none }
  layout.fences.is_sorted() and every position: Size {
    layout.fences.has(position) == (are_needed and is_fence_at(layout.page, position))
  }
}

fn Layout.has_fence_in(self, span: Span) -> Bool {
  proved require @fences.is_sorted()
  claim result == any position in @fences { span.start <= position < span.end }

  next = @fences.partition_point(position => position < span.start)
  @fences.get(next) is some(position) and position < span.end
}

fn judge(layout: Layout, shortcode: Shortcode, rules: Rules, survey: Survey) -> Verdict {
  spec page = layout.page
  proved require lists_fences(layout, rules)
  claim loses_nothing(page, rules, Finding { shortcode, verdict: result })
  claim makes_no_guess(page, layout.format, rules, Finding { shortcode, verdict: result })
  claim is_justified(page, layout.format, rules, survey, Finding { shortcode, verdict: result })

  name = shortcode.tag.name
  rule = rules.get(name) else return if survey.is_shortcode(name) { :no_rule } else { :prose }
  doubt = survey.doubt(layout.page, layout.format, shortcode, rule)
  if doubt is some(reason) { return :doubted(reason) }
  if disturbs_brackets(layout, shortcode, rule) { return :doubted(:beside_bracket) }

  content = shortcode.content()
  enclosed = layout.page[content.start..content.end]
  revised = revision.revise(rule, shortcode, enclosed, layout.has_fence_in(content)) catch loss {
    return :refused(loss)
  }

  :accepted(revised)
}

// Unwrapping "[map [u]new[/u] id=1]" would make a tag, and grouping "[[a/] [a/]]" would put the
// container in doubled brackets.
fn disturbs_brackets(layout: Layout, shortcode: Shortcode, rule: Rule) -> Bool {
  if rule.unwraps {
    is_by_brackets(layout, shortcode.tag)
      or (shortcode.closer is some(closer) and is_by_brackets(layout, closer))
  } else {
    rule.grouping is not none and layout.page[..shortcode.tag.span.start].ends_with("[")
  }
}

fn is_by_brackets(layout: Layout, tag: Tag) -> Bool {
  touches_bracket(layout.page, tag) or is_between_brackets(layout, tag)
}

fn touches_bracket(page: [u8], tag: Tag) -> Bool {
  tags.ends_in_unfinished_name(page[..tag.span.start]) or page[tag.span.end..].starts_with("]")
}

fn is_between_brackets(layout: Layout, tag: Tag) -> Bool {
  loose = layout.loose_brackets
  next = loose.partition_point(position => position < tag.span.start)
  0 < next < loose.size and layout.page[loose[next - 1]] == '[' and layout.page[loose[next]] == ']'
}

// Returns where the page has a bracket that's no part of a whole tag, in order.
fn loose_brackets(page: [u8], found: [Shortcode]) -> List<Size> {
  var tag_ends = Map<Size, Size>()
  for shortcode in found {
    tag = shortcode.tag
    if tag.kind is not :unreadable { tag_ends[tag.span.start] = tag.span.end }
    if shortcode.closer is some(closer) { tag_ends[closer.span.start] = closer.span.end }
  }

  var loose = List<Size>(), at = 0
  while page[at..].find_in(brackets) is some(distance) {
    at += distance
    if tag_ends.get(at) is some(end) {
      at = end
    } else {
      loose.push(at)
      at += 1
    }
  }

  loose
}

// New double quotes would end the link's address in <a href="[link id=5]">.
fn hold_back_new_quotes(edit findings: List<Finding>, page: [u8]) {
  claim findings.size == (old findings).size
  claim every i, before in old findings { is_held_for_quotes(page, before, findings[i]) }

  // Each search goes back only as far as the last one began, so no byte is read twice.
  var searched = 0, is_inside = false
  for edit finding in findings {
    invariant is_inside == is_in_html_tag(page, searched)

    if not finding.gains_quotes() { continue }
    start = finding.shortcode.tag.span.start
    if page[searched..start].find_last_where(byte => byte is '<' | '>') is some(distance) {
      nearest = searched + distance
      is_inside = page[nearest] == '<' and page[nearest + 1].is_letter()
    }

    searched = start
    if is_inside { finding.verdict = :doubted(:quotes_in_html) }
  }
}

spec fn is_held_for_quotes(page: [u8], before: Finding, after: Finding) -> Bool {
  if before.gains_quotes() and is_in_html_tag(page, before.shortcode.tag.span.start) {
    after == Finding { ..before, verdict: :doubted(:quotes_in_html) }
  } else {
    after == before
  }
}

fn Finding.gains_quotes(self) -> Bool {
  @verdict is :accepted(revised)
    and revised.opener is some(opener)
    and opener.double_quote_count() > @shortcode.tag.double_quote_count()
}

// Returns whether it held any back.
fn hold_back_clashes(edit findings: List<Finding>, rules: Rules) -> Bool {
  unpaired = first_unpaired_tags(findings)
  var held_any = false
  for edit finding in findings {
    if finding.verdict is not :accepted(_) { continue }
    rule = rules.get(finding.shortcode.tag.name) else panic("an accepted shortcode has a rule")
    if would_clash(finding.shortcode, rule, unpaired) {
      finding.verdict = :doubted(:name_clash)
      held_any = true
    }
  }

  held_any
}

// Returns where each name first has a tag that keeps that name, and that another could pair with.
fn first_unpaired_tags(findings: [Finding]) -> Map<Text, Size> {
  var first = Map<Text, Size>()
  for finding in reverse findings {
    tag = finding.shortcode.tag
    if finding.verdict is :accepted(revised) and revised.opener?.name != tag.name { continue }
    if finding.shortcode.closer is none and tag.kind is not :self_closing {
      first[tag.name] = tag.span.start
    }
  }

  first
}

// Renaming [a] to [b] in "[a]see [b] here[/a]" would give its closing tag to the other [b].
fn would_clash(shortcode: Shortcode, rule: Rule, unpaired: Map<Text, Size>) -> Bool {
  new_closing_tags(shortcode, rule).any(name => {
    unpaired.get(name) is some(position) and position < shortcode.span().end
  })
}

fn new_closing_tags(shortcode: Shortcode, rule: Rule) -> List<Text> {
  var names = List<Text>()
  keeps_closer = shortcode.closer is not none and rule.allows_text
  if keeps_closer and rule.new_name is some(name) { names.push(name) }
  if rule.grouping is some(grouping) { names.push(grouping.container) }
  names
}

// Writes a tag as [a /] if it has lost its closing tag, or its new name could pair it with
// another's.
fn add_slashes(edit findings: List<Finding>, rules: Rules) {
  containers = rules.filter_map((_, rule) => rule.grouping?.container)
  closed_names = Set.of(findings.filter_map(finding => finding.closing_name()) + containers)
  for edit finding in findings {
    :accepted(revised) = edit finding.verdict else continue
    if revised.closer is not none { continue }
    edit opener = revised.opener else continue
    could_pair = opener.name != finding.shortcode.tag.name and closed_names.has(opener.name)
    if opener.kind is :opening and (could_pair or finding.shortcode.closer is not none) {
      opener.make_self_closing()
    }
  }
}

// The name in this shortcode's closing tag on the revised page, if it has one there.
pub fn Finding.closing_name(self) -> Text? {
  if @verdict is :accepted(revised) { return revised.closer?.name }
  if @shortcode.tag.kind is :closing { @shortcode.tag.name } else { @shortcode.closer?.name }
}
