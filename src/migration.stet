// Migrates one page.
import ./edits { Edit, keeps_the_rest }
import ./groups { Group, are_neighbors, is_accepted }
import ./markup
import ./rule { Rules }
import ./shortcodes { Shortcode, is_in_code, overlaps }
import ./spans { Span }
import ./survey { Survey }
import ./tags { Tag }
import ./verdicts { Finding, is_justified, loses_nothing, makes_no_guess }

pub data Migration {
  revised: List<u8>,
  findings: List<Finding>,
  groups: List<Group>,
  edits: List<Edit>,
}

pub fn migrate(page: [u8], rules: Rules, survey: Survey) -> Migration {
  // An edit replaces an accepted tag, or inserts at the edge of a group. Every other byte is kept.
  claim every change in result.edits {
    is_group_edge(result.groups, change.span) or is_accepted_tag(result.findings, change.span)
  }

  claim keeps_the_rest(page, result.edits, result.revised)
  claim every group in result.groups { are_neighbors(page, group.members) }
  claim every finding in result.findings { loses_nothing(page, finding) }

  // Every tag is judged, none is accepted in doubt or on a guess, and only accepted tags are
  // grouped.
  claim result.findings.map(finding => finding.shortcode) == shortcodes.find_all(page)
  claim every finding in result.findings { makes_no_guess(rules, finding) }
  claim every finding in result.findings { is_justified(page, rules, survey, finding) }
  claim every group in result.groups {
    every member in group.members { is_accepted(result.findings, member) }
  }

  claim every finding in result.findings {
    if finding.verdict is :accepted(_) { is_sound(page, result.findings, finding.shortcode) }
  }

  findings = verdicts.judge_page(page, rules, survey)
  new_groups = groups.find_all(page, findings, rules)
  var changes = tag_edits(findings) + container_edits(new_groups)
  changes.sort_by(change => (change.span.start, change.span.end))
  Migration { revised: edits.apply(page, changes), findings, groups: new_groups, edits: changes }
}

// The closing tags are first, so that a container ends before the next begins at the same place.
fn container_edits(new_groups: [Group]) -> List<Edit> {
  claim every change in result { is_group_edge(new_groups, change.span) }

  new_groups.map(group => inserting(group.span().end, "[/{group.container}]"))
    + new_groups.map(group => inserting(group.span().start, "[{group.container}]"))
}

fn inserting(at: Size, text: Str) -> Edit {
  Edit { span: Span { start: at, end: at }, bytes: text.bytes }
}

fn tag_edits(findings: [Finding]) -> List<Edit> {
  claim every change in result { is_accepted_tag(findings, change.span) }

  var changes = List<Edit>()
  for finding in findings {
    :accepted(revision) = finding.verdict else continue
    changes.push(replacing(finding.shortcode.tag, revision.opener))
    if finding.shortcode.closer is some(closer) { changes.push(replacing(closer, revision.closer)) }
  }

  changes
}

fn replacing(tag: Tag, replacement: Tag?) -> Edit {
  Edit { span: tag.span, bytes: replacement?.written() else [] }
}

// The shortcode isn't damaged, stray or in code, and doesn't overlap another.
spec fn is_sound(page: [u8], findings: [Finding], shortcode: Shortcode) -> Bool {
  shortcode.tag.kind is :opening | :self_closing
    and not is_in_code(shortcode, markup.code_spans(page))
    and every other in findings {
      not overlaps(shortcode, other.shortcode) and not overlaps(other.shortcode, shortcode)
    }
}

spec fn is_accepted_tag(findings: [Finding], span: Span) -> Bool {
  any finding in findings {
    finding.verdict is :accepted(_)
      and (finding.shortcode.tag.span == span or finding.shortcode.closer?.span == span)
  }
}

spec fn is_group_edge(new_groups: [Group], span: Span) -> Bool {
  span.start == span.end and any group in new_groups {
    span.start == group.members[0].start or span.start == group.members[group.members.size - 1].end
  }
}
