// Lists what remains after a migration, and counts or lists what was done.
import csv
import printf
import unicode
import ./groups { Group }
import ./migration { Migration }
import ./tags { spelling }
import ./verdicts { Finding }

table Status | label: Str {
  rewritten  | "rewritten"
  left_alone | "left alone"
  unchanged  | "nothing to change"
  no_rule    | "no rule"
  prose      | "prose"
}

type Entry {
  page: Text,
  position: Position,
  name: Text,
  encloses: Bool,
  status: Status,
  reason: Text,
  written: Text,
}

// A shortcode that was rewritten, with its opening tags.
type Change {
  page: Text,
  position: Position,
  old_tag: List<u8>,
  new_tag: List<u8>?,  // None means that it was unwrapped.
  container: Text?,    // Only a member of a new group has one.
}

type Counts { enclosing: Size = 0, alone: Size = 0, rewritten: Size = 0, remaining: Size = 0 }

pub type Inventory {
  remaining: List<Entry>,
  prose: List<Entry>,
  counts: Map<Text, Counts>,
  lists_changes: Bool,  // A large site's changes take memory, so they're only kept on request.
  changes: List<Change>,
}

pub fn Inventory.new(lists_changes: Bool = false) -> Inventory {
  Inventory { remaining: [], prose: [], counts: Map(), lists_changes, changes: [] }
}

pub fn Inventory.add_page(edit self, page_name: Str, page: [u8], migration: Migration) {
  // Each tag that wasn't rewritten gets one entry, in order, and the earlier entries are kept.
  claim adds_entries(
    old @remaining,
    @remaining,
    page_name,
    remaining_in(migration.findings, migration.groups),
  )
  claim adds_entries(old @prose, @prose, page_name, prose_in(migration.findings))

  claim @covers(page_name, migration)

  // If changes are listed, so does each tag that was rewritten.
  claim @lists_changes == old @lists_changes
  claim (old @changes).is_prefix_of(@changes)
    and if @lists_changes {
      lists_each_change(
        @changes[(old @changes).size..],
        page_name,
        migration.findings,
        migration.groups,
      )
    } else {
      @changes == old @changes
    }

  grouped = Set.of(migration.groups.flat_map(group => group.members.map(member => member.start)))
  var position = Position {}
  for at, finding in migration.findings {
    spec done = migration.findings[..at]

    invariant adds_entries(
      old @remaining,
      @remaining,
      page_name,
      remaining_in(done, migration.groups),
    )

    tag = finding.shortcode.tag
    prove grouped.has(tag.span.start) == is_member(migration.groups, tag.span.start)
    encloses = finding.shortcode.closer is not none
    (status, reason) = status_of(finding, is_grouped: grouped.has(tag.span.start))
    if status is not :prose {
      @counts.get_or_insert(tag.name, Counts {}).add(encloses, status)
    }

    if status is :rewritten { continue }

    position.advance_to(page, tag.span.start)
    written = tag.written().utf8_lossy()
    entry = Entry { page: page_name, position, name: tag.name, encloses, status, reason, written }
    if status is :prose { @prose.push(entry) } else { @remaining.push(entry) }
  }

  if @lists_changes { @changes.append(changes_on(page_name, page, migration)) }
}

fn changes_on(page_name: Str, page: [u8], migration: Migration) -> List<Change> {
  claim lists_each_change(result, page_name, migration.findings, migration.groups)

  containers = containers_by_member(migration.groups)
  var changes = List<Change>(), position = Position {}
  for at, finding in migration.findings {
    invariant lists_each_change(changes, page_name, migration.findings[..at], migration.groups)

    :accepted(revision) = finding.verdict else continue
    tag = finding.shortcode.tag
    container = containers.get(tag.span.start)
    if status_of(finding, is_grouped: container is not none).0 is not :rewritten { continue }

    position.advance_to(page, tag.span.start)
    new_tag = revision.opener?.written()
    changes.push(Change { page: page_name, position, old_tag: tag.written(), new_tag, container })
  }

  changes
}

fn containers_by_member(new_groups: [Group]) -> Map<Size, Text> {
  claim every start: Size { result.has(start) == is_member(new_groups, start) }

  var containers = Map<Size, Text>()
  for group in new_groups {
    for member in group.members { containers[member.start] = group.container }
  }

  containers
}

spec fn lists_each_change(
  changes: [Change],
  page_name: Str,
  findings: [Finding],
  new_groups: [Group],
) -> Bool {
  rewritten = findings.filter(finding => is_rewritten(finding, new_groups))
  changes.size == rewritten.size
    and every i, finding in rewritten { shows(changes[i], page_name, finding) }
}

// The new tag has the same spelling that `migration.migrate` puts on the revised page.
spec fn shows(change: Change, page_name: Str, finding: Finding) -> Bool {
  :accepted(revision) = finding.verdict else return false
  tag = finding.shortcode.tag
  change.page == page_name
    and change.position.offset == tag.span.start
    and change.old_tag == spelling(tag)
    and if revision.opener is some(opener) {
      change.new_tag is some(written) and written == spelling(opener)
    } else {
      change.new_tag is none
    }
}

pub spec fn Inventory.covers(self, page_name: Str, migration: Migration) -> Bool {
  every finding in remaining_in(migration.findings, migration.groups) {
    any entry in @remaining { reports(entry, page_name, finding) }
  }
}

spec fn remaining_in(findings: [Finding], new_groups: [Group]) -> [Finding] {
  findings.filter(
    finding => finding.verdict is not :prose and not is_rewritten(finding, new_groups)
  )
}

spec fn prose_in(findings: [Finding]) -> [Finding] {
  findings.filter(finding => finding.verdict is :prose)
}

spec fn is_rewritten(finding: Finding, new_groups: [Group]) -> Bool {
  :accepted(revision) = finding.verdict else return false
  tag = finding.shortcode.tag
  revision.opener != tag or is_member(new_groups, tag.span.start)
}

spec fn is_member(new_groups: [Group], start: Size) -> Bool {
  any group in new_groups {
    any member in group.members { member.start == start }
  }
}

spec fn adds_entries(before: [Entry], after: [Entry], page_name: Str, findings: [Finding]) -> Bool {
  before.is_prefix_of(after)
    and after.size == before.size + findings.size
    and every i, finding in findings { reports(after[before.size + i], page_name, finding) }
}

spec fn reports(entry: Entry, page_name: Str, finding: Finding) -> Bool {
  tag = finding.shortcode.tag
  entry.page == page_name
    and entry.position.offset == tag.span.start
    and entry.name == tag.name
    and match finding.verdict {
      :doubted(doubt) => entry.status is :left_alone and entry.reason == doubt.message
      :refused(_) => entry.status is :left_alone and entry.reason.starts_with("its rule would ")
      :no_rule => entry.status is :no_rule
      :accepted(_) => entry.status is :unchanged
      :prose => entry.status is :prose
    }
}

fn status_of(finding: Finding, is_grouped: Bool) -> (Status, Text) {
  match finding.verdict {
    :prose => (:prose, "")
    :no_rule => (:no_rule, finding.shortcode.doubt?.message else "")
    :doubted(doubt) => (:left_alone, doubt.message)
    :refused(loss) => (:left_alone, loss.message())
    :accepted(revision) if is_grouped or revision.opener != finding.shortcode.tag =>
      (:rewritten, "")
    :accepted(_) => (:unchanged, "")
  }
}

fn Counts.add(edit self, encloses: Bool, status: Status) {
  if encloses { @enclosing += 1 } else { @alone += 1 }
  if status is :rewritten { @rewritten += 1 } else { @remaining += 1 }
}

type Position { offset: Size = 0, line: Size = 1, column: Size = 1 }

fn Position.advance_to(edit self, page: [u8], offset: Size) {
  for character in page[@offset..offset].utf8_lossy().chars {
    if character == '\n' {
      @line += 1
      @column = 1
    } else {
      @column += 1
    }
  }

  @offset = offset
}

// One line for each shortcode that was rewritten, made safe for a terminal.
pub fn Inventory.change_lines(self) -> List<Text> { @changes.map(change => change.line()) }

fn Change.line(self) -> Text {
  place = "{@page}:{@position.line}:{@position.column}"
  new_tag = @new_tag?.utf8_lossy() else "(unwrapped)"
  group = if @container is some(name) { " in [{name}]" } else { "" }
  printf.replace_control_chars("{place}: {@old_tag.utf8_lossy()} -> {new_tag}{group}")
}

// One line for each tag that has a rule and was left alone, made safe for a terminal.
pub fn Inventory.warnings(self) -> List<Text> {
  claim result.size == @left_alone_count()
  claim every i, entry in @remaining.filter(entry => entry.status is :left_alone) {
    result[i] == printf.replace_control_chars(
      "{entry.page}:{entry.position.line}:{entry.position.column}: left [{entry.name}] alone: {entry.reason}"
    )
  }

  @remaining.filter(entry => entry.status is :left_alone).map(entry => {
    place = "{entry.page}:{entry.position.line}:{entry.position.column}"
    printf.replace_control_chars("{place}: left [{entry.name}] alone: {entry.reason}")
  })
}

pub spec fn Inventory.left_alone_count(self) -> Int {
  @remaining.count(entry => entry.status is :left_alone)
}

pub fn Inventory.summary(self) -> Text {
  if @counts.is_empty() { return "No shortcodes were found.\n" }

  var rows: List<List<Text>> = [["tag", "enclosing", "alone", "rewritten", "remaining"]]
  for entry in @counts.entry_list().sorted_by(entry => entry.key[..]) {
    Counts { enclosing, alone, rewritten, remaining } = entry.value
    rows.push([entry.key, "{enclosing}", "{alone}", "{rewritten}", "{remaining}"])
  }

  unicode.format_table(rows, [:left, :right, :right, :right, :right])
}

pub fn Inventory.remaining_csv(self) -> Text { sheet(@remaining) }

pub fn Inventory.prose_csv(self) -> Text { sheet(@prose) }

fn sheet(entries: [Entry]) -> Text {
  var writer = csv.Writer.for_people(',', line_ending: :lf)
  writer.write_row(["page", "line", "column", "tag", "form", "status", "reason", "text"])
  for entry in entries {
    writer.write_row([
      entry.page,
      "{entry.position.line}",
      "{entry.position.column}",
      entry.name,
      if entry.encloses { "enclosing" } else { "alone" },
      entry.status.label,
      entry.reason,
      entry.written,
    ])
  }

  "\u{feff}{writer.take_text()}"  // Without the byte-order mark, Excel garbles accented letters.
}
