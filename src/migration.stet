// Migrates one page.
import ./edits { Edit, keeps_the_rest }
import ./rule { Rules }
import ./spans { Span }
import ./survey { Survey }
import ./tags { Tag }
import ./verdicts { Finding }

pub data Migration { revised: List<u8>, findings: List<Finding>, edits: List<Edit> }

pub fn migrate(page: [u8], rules: Rules, survey: Survey) -> Migration {
  // Only the tags of accepted shortcodes are replaced, and every other byte is kept.
  claim every change in result.edits { is_accepted_tag(result.findings, change.span) }
  claim keeps_the_rest(page, result.edits, result.revised)

  findings = verdicts.judge_page(page, rules, survey)
  var changes = tag_edits(findings)
  changes.sort_by(change => (change.span.start, change.span.end))
  Migration { revised: edits.apply(page, changes), findings, edits: changes }
}

fn tag_edits(findings: [Finding]) -> List<Edit> {
  claim every change in result { is_accepted_tag(findings, change.span) }

  var changes = List<Edit>()
  for finding in findings {
    :accepted(revision) = finding.verdict else continue
    changes.push(replacing(finding.shortcode.tag, revision.opener))
    if finding.shortcode.closer is some(closer) { changes.push(replacing(closer, revision.closer)) }
  }

  changes
}

fn replacing(tag: Tag, replacement: Tag?) -> Edit {
  Edit { span: tag.span, bytes: replacement?.written() else [] }
}

spec fn is_accepted_tag(findings: [Finding], span: Span) -> Bool {
  any finding in findings {
    finding.verdict is :accepted(_)
      and (finding.shortcode.tag.span == span or finding.shortcode.closer?.span == span)
  }
}
