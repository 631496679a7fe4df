// Decides what happens to each shortcode on a page.
import ./revision { Loss, Revision }
import ./rule { Rule, Rules }
import ./shortcodes { Doubt, Shortcode }
import ./survey { Survey }

pub type Verdict = prose | no_rule | doubted(Doubt) | refused(Loss) | accepted(Revision)

pub data Finding { shortcode: Shortcode, verdict: Verdict }

pub fn judge_page(page: [u8], rules: Rules, survey: Survey) -> List<Finding> {
  found = shortcodes.find_all(page)
  unpaired = first_unpaired_tags(found)
  var findings = found.map(shortcode => {
    Finding { shortcode, verdict: judge(page, shortcode, rules, survey, unpaired) }
  })

  add_slashes(edit findings)
  findings
}

fn judge(
  page: [u8],
  shortcode: Shortcode,
  rules: Rules,
  survey: Survey,
  unpaired: Map<Text, Size>,
) -> Verdict {
  name = shortcode.tag.name
  rule = rules.get(name) else return if survey.is_shortcode(name) { :no_rule } else { :prose }
  if survey.doubt(page, shortcode, rule) is some(doubt) { return :doubted(doubt) }

  content = shortcode.content()
  revised = revision.revise(rule, shortcode, page[content.start..content.end]) catch loss {
    return :refused(loss)
  }

  if would_clash(shortcode, rule, unpaired) { :doubted(:name_clash) } else { :accepted(revised) }
}

// Returns where each name first has a tag that another could pair with.
fn first_unpaired_tags(found: [Shortcode]) -> Map<Text, Size> {
  var first = Map<Text, Size>()
  for shortcode in reverse found {
    if shortcode.closer is none and shortcode.tag.kind is not :self_closing {
      first[shortcode.tag.name] = shortcode.tag.span.start
    }
  }

  first
}

// Renaming [a] to [b] in "[a]see [b] here[/a]" would give its closing tag to the other [b].
fn would_clash(shortcode: Shortcode, rule: Rule, unpaired: Map<Text, Size>) -> Bool {
  new_closing_tags(shortcode, rule).any(name => {
    unpaired.get(name) is some(position) and position < shortcode.span().end
  })
}

fn new_closing_tags(shortcode: Shortcode, rule: Rule) -> List<Text> {
  var names = List<Text>()
  keeps_closer = shortcode.closer is not none and rule.allows_text
  if keeps_closer and rule.new_name is some(name) { names.push(name) }
  if rule.grouping is some(grouping) { names.push(grouping.container) }
  names
}

// Writes a tag as [a /] if it has lost its closing tag, or its new name could pair it with
// another's.
fn add_slashes(edit findings: List<Finding>) {
  closed_names = Set.of(findings.filter_map(finding => finding.closing_name()))
  for edit finding in findings {
    :accepted(revised) = edit finding.verdict else continue
    if revised.closer is not none { continue }
    edit opener = revised.opener else continue
    could_pair = opener.name != finding.shortcode.tag.name and closed_names.has(opener.name)
    if opener.kind is :opening and (could_pair or finding.shortcode.closer is not none) {
      opener.make_self_closing()
    }
  }
}

// The name in this shortcode's closing tag on the revised page, if it has one there.
pub fn Finding.closing_name(self) -> Text? {
  if @verdict is :accepted(revised) { return revised.closer?.name }
  if @shortcode.tag.kind is :closing { @shortcode.tag.name } else { @shortcode.closer?.name }
}
