// Lists what remains after a migration, and counts what was done.
import csv
import printf
import unicode
import ./migration { Migration }
import ./shortcodes { Doubt }
import ./tags { Tag }
import ./verdicts { Finding }

table Status | label: Str {
  rewritten  | "rewritten"
  left_alone | "left alone"
  unchanged  | "nothing to change"
  no_rule    | "no rule"
  prose      | "prose"
}

type Entry {
  page: Text,
  position: Position,
  name: Text,
  encloses: Bool,
  status: Status,
  reason: Text,
  written: Text,
}

type Counts { enclosing: Size = 0, alone: Size = 0, rewritten: Size = 0, remaining: Size = 0 }

pub type Inventory { remaining: List<Entry>, prose: List<Entry>, counts: Map<Text, Counts> }

pub fn Inventory.new() -> Inventory { Inventory { remaining: [], prose: [], counts: Map() } }

pub fn Inventory.add_page(edit self, page_name: Str, page: [u8], migration: Migration) {
  // Each tag that's in doubt is listed with its reason, and no earlier entry is lost.
  claim every finding in migration.findings {
    if finding.verdict is :doubted(doubt) {
      any entry in @remaining { reports(entry, page_name, finding.shortcode.tag, doubt) }
    }
  }

  claim every entry in old @remaining { @remaining.has(entry) }

  grouped = Set.of(migration.groups.flat_map(group => group.members.map(member => member.start)))
  var position = Position {}
  for finding in migration.findings {
    tag = finding.shortcode.tag
    encloses = finding.shortcode.closer is not none
    (status, reason) = status_of(finding, is_grouped: grouped.has(tag.span.start))
    if status is not :prose {
      @counts.get_or_insert(tag.name, Counts {}).add(encloses, status)
    }

    if status is :rewritten { continue }

    position.advance_to(page, tag.span.start)
    written = tag.written().utf8_lossy()
    entry = Entry { page: page_name, position, name: tag.name, encloses, status, reason, written }
    if status is :prose { @prose.push(entry) } else { @remaining.push(entry) }
  }
}

spec fn reports(entry: Entry, page_name: Str, tag: Tag, doubt: Doubt) -> Bool {
  entry.status is :left_alone
    and entry.page == page_name
    and entry.position.offset == tag.span.start
    and entry.name == tag.name
    and entry.reason == doubt.message
}

fn status_of(finding: Finding, is_grouped: Bool) -> (Status, Text) {
  match finding.verdict {
    :prose => (:prose, "")
    :no_rule => (:no_rule, finding.shortcode.doubt?.message else "")
    :doubted(doubt) => (:left_alone, doubt.message)
    :refused(loss) => (:left_alone, loss.message())
    :accepted(revision) if is_grouped or revision.opener != finding.shortcode.tag =>
      (:rewritten, "")
    :accepted(_) => (:unchanged, "")
  }
}

fn Counts.add(edit self, encloses: Bool, status: Status) {
  if encloses { @enclosing += 1 } else { @alone += 1 }
  if status is :rewritten { @rewritten += 1 } else { @remaining += 1 }
}

type Position { offset: Size = 0, line: Size = 1, column: Size = 1 }

fn Position.advance_to(edit self, page: [u8], offset: Size) {
  for character in page[@offset..offset].utf8_lossy().chars {
    if character == '\n' {
      @line += 1
      @column = 1
    } else {
      @column += 1
    }
  }

  @offset = offset
}

// One line for each tag that has a rule and was left alone, made safe for a terminal.
pub fn Inventory.warnings(self) -> List<Text> {
  claim result.size == @remaining.count(entry => entry.status is :left_alone)

  @remaining.filter(entry => entry.status is :left_alone).map(entry => {
    place = "{entry.page}:{entry.position.line}:{entry.position.column}"
    printf.replace_control_chars("{place}: left [{entry.name}] alone: {entry.reason}")
  })
}

pub fn Inventory.summary(self) -> Text {
  if @counts.is_empty() { return "No shortcodes were found.\n" }

  var rows: List<List<Text>> = [["tag", "enclosing", "alone", "rewritten", "remaining"]]
  for entry in @counts.entry_list().sorted_by(entry => entry.key[..]) {
    Counts { enclosing, alone, rewritten, remaining } = entry.value
    rows.push([entry.key, "{enclosing}", "{alone}", "{rewritten}", "{remaining}"])
  }

  unicode.format_table(rows, [:left, :right, :right, :right, :right])
}

pub fn Inventory.remaining_csv(self) -> Text { sheet(@remaining) }

pub fn Inventory.prose_csv(self) -> Text { sheet(@prose) }

fn sheet(entries: [Entry]) -> Text {
  var writer = csv.Writer.for_people(',', line_ending: :lf)
  writer.write_row(["page", "line", "column", "tag", "form", "status", "reason", "text"])
  for entry in entries {
    writer.write_row([
      entry.page,
      "{entry.position.line}",
      "{entry.position.column}",
      entry.name,
      if entry.encloses { "enclosing" } else { "alone" },
      entry.status.label,
      entry.reason,
      entry.written,
    ])
  }

  "\u{feff}{writer.take_text()}"  // Without the byte-order mark, Excel garbles accented letters.
}
