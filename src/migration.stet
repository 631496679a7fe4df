// Migrates one page.
import ./edits { Edit, adds_nothing_else, keeps_the_rest, writes_each }
import ./groups { Group, are_neighbors, is_accepted, is_asked_for }
import ./markup { Format }
import ./nesting { overlaps }
import ./revision { Revision }
import ./rule { Rules }
import ./samples { involves_sample }
import ./shortcode { Shortcode, has_no_empty_tag, share_no_bytes }
import ./shortcodes
import ./spans { Span, are_apart }
import ./survey { Survey }
import ./tags { Tag, has_backslash_before_bracket, spelling }
import ./verdicts { Finding, is_justified, loses_nothing, makes_no_guess, moves_no_tag }

pub data Migration {
  revised: List<u8>,
  findings: List<Finding>,
  groups: List<Group>,
  edits: List<Edit>,
}

pub fn migrate(page: [u8], format: Format, rules: Rules, survey: Survey) -> Migration {
  // The edits write the accepted tags' revisions and the groups' containers, and nothing else.
  claim every change in result.edits {
    is_container_edit(result.groups, change) or is_tag_edit(result.findings, change)
  }

  claim every finding in result.findings { has_tag_edits(result.edits, finding) }
  claim every group in result.groups { has_container_edits(result.edits, group) }
  claim result.edits.count(is_insertion) == 2 * result.groups.size

  // The revised page is the original with just those edits.
  claim keeps_the_rest(page, result.edits, result.revised)
  claim writes_each(result.edits, result.revised)
  claim adds_nothing_else(page, result.edits, result.revised)

  // Only neighbors are grouped, as their rules ask, and no attribute or enclosed text is lost.
  claim every group in result.groups { are_neighbors(page, group.members) }
  claim every group in result.groups { is_asked_for(result.findings, rules, group) }
  claim every finding in result.findings { loses_nothing(page, rules, finding) }
  claim moves_no_tag(result.findings)

  // Every tag is judged, none is accepted in doubt or on a guess, and only accepted tags are
  // grouped.
  claim result.findings.map(finding => finding.shortcode) == shortcodes.find_all(page, format)
  claim every finding in result.findings { makes_no_guess(page, format, rules, finding) }
  claim every finding in result.findings { is_justified(page, format, rules, survey, finding) }
  claim every group in result.groups {
    every member in group.members { is_accepted(result.findings, member) }
  }

  claim every finding in result.findings {
    if finding.verdict is :accepted(_) {
      is_sound(page, format, result.findings, finding.shortcode)
    }
  }

  findings = verdicts.judge_page(page, format, rules, survey)
  new_groups = groups.find_all(page, format, findings, rules)
  replacements = tag_edits(findings)
  insertions = container_edits(new_groups)

  // The edits don't overlap, and are all on the page.
  proof containers_split_no_tag(findings, new_groups, replacements, insertions)
  prove every finding in findings { finding.shortcode.span().end <= page.size }

  prove every change in insertions { change.span.end <= page.size }

  changes = in_page_order(replacements + insertions)
  Migration { revised: edits.apply(page, changes), findings, groups: new_groups, edits: changes }
}

fn in_page_order(take changes: List<Edit>) -> List<Edit> {
  proved require never_overlap(changes)
  claim is_permutation(result, old changes)
  claim every i in 1..result.size { result[i - 1].span.end <= result[i].span.start }

  changes.sort_by(change => (change.span.start, change.span.end))
  changes
}

// The closing tags are first, so that a container ends before the next begins at the same place.
fn container_edits(new_groups: [Group]) -> List<Edit> {
  claim every change in result { is_container_edit(new_groups, change) }
  claim every group in new_groups { has_container_edits(result, group) }
  claim never_overlap(result)
  claim result.count(is_insertion) == 2 * new_groups.size

  new_groups.map(group => inserting(group.span().end, "[/{group.container}]"))
    + new_groups.map(group => inserting(group.span().start, "[{group.container}]"))
}

fn inserting(at: Size, text: Str) -> Edit {
  Edit { span: Span { start: at, end: at }, bytes: text.bytes }
}

fn tag_edits(findings: [Finding]) -> List<Edit> {
  proved require every finding in findings { has_no_empty_tag(finding.shortcode) }
  proved require share_no_bytes(findings.map(finding => finding.shortcode))
  proved require moves_no_tag(findings)
  claim never_overlap(result)
  claim every change in result { is_tag_edit(findings, change) }
  claim every finding in findings { has_tag_edits(result, finding) }
  claim result.count(is_insertion) == 0

  var changes = List<Edit>()
  for at, finding in findings {
    invariant every change in changes { is_tag_edit(findings[..at], change) }

    :accepted(revision) = finding.verdict else continue
    tag = finding.shortcode.tag
    changes.push(replacing(tag.span, revision.opener))
    closer = finding.shortcode.closer else continue

    // Text that has moved goes with the closing tag.
    start = if revision.moves_text { tag.span.end } else { closer.span.start }
    changes.push(replacing(Span { start, end: closer.span.end }, revision.closer))
  }

  changes
}

fn replacing(span: Span, replacement: Tag?) -> Edit {
  Edit { span, bytes: replacement?.written() else [] }
}

// The shortcode isn't damaged, stray, in code or behind a backslash, and doesn't overlap another.
spec fn is_sound(page: [u8], format: Format, findings: [Finding], shortcode: Shortcode) -> Bool {
  shortcode.tag.kind is :opening | :self_closing
    and not involves_sample(shortcode, markup.code_spans(page, format))
    and not has_backslash_before_bracket(page, format, shortcode.tag.span)
    and not has_backslash_before_bracket(page, format, (shortcode.closer else shortcode.tag).span)
    and every other in findings {
      not overlaps(shortcode, other.shortcode) and not overlaps(other.shortcode, shortcode)
    }
}

spec fn is_tag_edit(findings: [Finding], change: Edit) -> Bool {
  any finding in findings {
    finding.verdict is :accepted(revision)
      and (rewrites_opener(change, finding.shortcode, revision)
        or rewrites_closer(change, finding.shortcode, revision))
  }
}

spec fn has_tag_edits(changes: [Edit], finding: Finding) -> Bool {
  :accepted(revision) = finding.verdict else return true
  if not any change in changes { rewrites_opener(change, finding.shortcode, revision) } {
    return false
  }

  finding.shortcode.closer is none
    or any change in changes { rewrites_closer(change, finding.shortcode, revision) }
}

spec fn rewrites_opener(change: Edit, shortcode: Shortcode, revision: Revision) -> Bool {
  change.span == shortcode.tag.span and spells(change, revision.opener)
}

// The edit takes the enclosed text off the page just if that has moved.
spec fn rewrites_closer(change: Edit, shortcode: Shortcode, revision: Revision) -> Bool {
  closer = shortcode.closer else return false
  change.span.start
      == (if revision.moves_text { shortcode.tag.span.end } else { closer.span.start })
    and change.span.end == closer.span.end
    and spells(change, revision.closer)
}

spec fn spells(change: Edit, replacement: Tag?) -> Bool {
  new_tag = replacement else return change.bytes.is_empty()
  change.bytes == spelling(new_tag)
}

spec fn is_container_edit(new_groups: [Group], change: Edit) -> Bool {
  any group in new_groups { opens(change, group) or closes(change, group) }
}

spec fn has_container_edits(changes: [Edit], group: Group) -> Bool {
  (any change in changes { opens(change, group) })
    and any change in changes { closes(change, group) }
}

spec fn opens(change: Edit, group: Group) -> Bool {
  is_insertion(change)
    and change.span.start == group.members[0].start
    and change.bytes == "[".bytes + group.container.bytes + "]".bytes
}

spec fn closes(change: Edit, group: Group) -> Bool {
  is_insertion(change)
    and change.span.start == group.members[group.members.size - 1].end
    and change.bytes == "[/".bytes + group.container.bytes + "]".bytes
}

spec fn is_insertion(change: Edit) -> Bool { change.span.start == change.span.end }

spec fn never_overlap(changes: [Edit]) -> Bool {
  every j in 0..changes.size {
    every i in 0..j { are_apart(changes[i].span, changes[j].span) }
  }
}

// A container goes at the edge of a member's tag, which is never inside another tag.
proof fn containers_split_no_tag(
  findings: [Finding],
  new_groups: [Group],
  replacements: [Edit],
  insertions: [Edit],
) {
  require share_no_bytes(findings.map(finding => finding.shortcode))
  require every finding in findings { has_no_empty_tag(finding.shortcode) }
  require moves_no_tag(findings)
  require every group in new_groups {
    every member in group.members { is_accepted(findings, member) }
  }

  require every change in replacements { is_tag_edit(findings, change) }
  require every change in insertions { is_container_edit(new_groups, change) }
  claim every one in replacements {
    every other in insertions { are_apart(one.span, other.span) }
  }
}
