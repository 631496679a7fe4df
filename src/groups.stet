// Finds the runs of neighbors that go into a new container.
import ./markup { Format }
import ./rule { Grouping, Rules }
import ./samples { has_only_sample_tags }
import ./spans { Span, only_whitespace, whitespace }
import ./verdicts { Finding }

// Each member is a whole shortcode, from its opening tag to its closing one.
pub data Group { container: Text, members: List<Span> } where members.size > 0

pub fn Group.span(self) -> Span {
  Span { start: @members[0].start, end: @members[@members.size - 1].end }
}

type Candidate { span: Span, grouping: Grouping }

pub fn find_all(page: [u8], format: Format, findings: [Finding], rules: Rules) -> List<Group> {
  claim every group in result { are_neighbors(page, group.members) }
  claim every group in result {
    every member in group.members { is_accepted(findings, member) }
  }

  claim every group in result { is_asked_for(findings, rules, group) }

  by_start = candidates(findings, rules, markup.code_spans(page, format))
  var found = List<Group>(), taken = Set<Size>()
  for start, first in by_start {
    if taken.has(start) { continue }
    run = run_from(page, first, by_start)
    for member in run { taken.add(member.span.start) }
    if run.any(member => run.size >= member.grouping.min_size) {
      found.push(Group {
        container: first.grouping.container,
        members: run.map(member => member.span),
      })
    }
  }

  found
}

pub spec fn are_neighbors(page: [u8], members: [Span]) -> Bool {
  every i in 1..members.size {
    members[i - 1].end <= members[i].start <= page.size
      and only_whitespace(page[members[i - 1].end..members[i].start])
  }
}

pub spec fn is_accepted(findings: [Finding], member: Span) -> Bool {
  any finding in findings {
    finding.verdict is :accepted(_) and finding.shortcode.span() == member
  }
}

// Each member's rule names the container, and the group is large enough for one of those rules.
pub spec fn is_asked_for(findings: [Finding], rules: Rules, group: Group) -> Bool {
  (every member in group.members {
    any finding in findings {
      asked_grouping(rules, finding, member)?.container == group.container
    }
  })
    and any member in group.members {
      any finding in findings {
        asked_grouping(rules, finding, member) is some(grouping)
          and grouping.min_size <= group.members.size
      }
    }
}

spec fn asked_grouping(rules: Rules, finding: Finding, member: Span) -> Grouping? {
  if finding.shortcode.span() != member { return none }
  rules.get(finding.shortcode.tag.name)?.grouping
}

fn run_from(page: [u8], first: Candidate, by_start: Map<Size, Candidate>) -> List<Candidate> {
  proved require every start, candidate in by_start { candidate.span.start == start }
  claim are_neighbors(page, result.map(member => member.span))
  claim every member in result { member == first or by_start.get(member.span.start) == member }
  claim every member in result { member.grouping.container == first.grouping.container }

  var run: List<Candidate> = [first]
  while by_start.get(page.skip(run[run.size - 1].span.end, whitespace)) is some(next) {
    if next.grouping.container != first.grouping.container { break }
    run.push(next)
  }

  run
}

// Returns the accepted shortcodes that need a container, in order, by where they start.
fn candidates(findings: [Finding], rules: Rules, code: [Span]) -> Map<Size, Candidate> {
  claim every start, candidate in result { candidate.span.start == start }
  claim every _, candidate in result { is_accepted(findings, candidate.span) }
  claim every _, candidate in result {
    any finding in findings {
      asked_grouping(rules, finding, candidate.span) == candidate.grouping
    }
  }

  var by_start = Map<Size, Candidate>(), ancestors = List<Size>()
  for index, finding in findings {
    span = finding.shortcode.span()
    while ancestors.last() is some(last) and findings[last].shortcode.span().end <= span.start {
      _ = ancestors.pop()
    }

    if finding.verdict is :accepted(_)
        and rules.get(finding.shortcode.tag.name)?.grouping is some(grouping) {
      is_contained =
        ancestors.last() is some(parent) and serves_as(findings[parent], grouping.container, rules)
      if not is_contained { by_start[span.start] = Candidate { span, grouping } }
    }

    if finding.closing_name() is not none and not has_only_sample_tags(finding.shortcode, code) {
      ancestors.push(index)
    }
  }

  by_start
}

// A parent that was left alone counts by its new name too, which it will get once it's mended.
fn serves_as(parent: Finding, container: Str, rules: Rules) -> Bool {
  parent.closing_name() == container or rules.get(parent.shortcode.tag.name)?.new_name == container
}
