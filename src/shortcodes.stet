// Pairs a page's opening and closing tags, to find which enclose text and which stand alone.
import ./doubt { Doubt }
import ./markup { Format }
import ./nesting { doubts_overlaps }
import ./prose
import ./samples { doubts_samples, is_sample }
import ./shortcode { Shortcode, only_adds_doubts, share_no_bytes, was_read_from }
import ./spans { Span }
import ./tags { Tag, are_in_order, is_on_page, notes_backslash }

// Returns all that may be a shortcode, in the order that they begin. That includes prose like
// [sic].
pub fn find_all(page: [u8], format: Format) -> List<Shortcode> {
  claim every shortcode in result { was_read_from(page, shortcode) }
  claim every shortcode in result { notes_backslashes(page, format, shortcode) }
  claim every shortcode in result { is_well_paired(shortcode) }
  claim share_no_bytes(result)
  claim doubts_samples(result, markup.code_spans(page, format))
  claim doubts_overlaps(result)

  all_tags = tags_outside_doubled_brackets(page, format)
  code = markup.code_spans(page, format)
  var found = pair(well_spaced(all_tags))
  samples.mark_samples(edit found, code)
  prose.mark_link_labels(edit found, page)
  mark_ambiguous(edit found, all_tags.filter(tag => not is_sample(tag, code)))
  mark_misspelled(edit found, all_tags)
  nesting.mark_overlapping(edit found)
  found
}

spec fn notes_backslashes(page: [u8], format: Format, shortcode: Shortcode) -> Bool {
  notes_backslash(page, format, shortcode.tag)
    and notes_backslash(page, format, shortcode.closer else shortcode.tag)
}

// A closing tag goes with an opening tag of its name, and a damaged or stray tag is in doubt.
pub spec fn is_well_paired(shortcode: Shortcode) -> Bool {
  tag = shortcode.tag
  if tag.kind is :unreadable | :closing and shortcode.doubt is none { return false }
  closer = shortcode.closer else return true
  tag.kind is :opening | :unreadable and closer.kind is :closing and closer.name == tag.name
}

// All of [[a]…[/a]] is text, so the tags outside it are paired again without the ones in it.
fn tags_outside_doubled_brackets(page: [u8], format: Format) -> List<Tag> {
  claim every tag in result { tag.is_misspaced or is_on_page(page, tag) }
  claim every tag in result { notes_backslash(page, format, tag) }
  claim are_in_order(result)

  var kept = tags.find_all(page, format)
  loop {
    doubled = pairs_in_doubled_brackets(page, pair(well_spaced(copy kept)))
    if doubled.is_empty() { return kept }
    kept.retain(tag => not tag.begins_in(doubled))
  }
}

fn well_spaced(take all_tags: List<Tag>) -> List<Tag> {
  all_tags.retain(tag => not tag.is_misspaced)
  all_tags
}

fn pairs_in_doubled_brackets(page: [u8], found: [Shortcode]) -> List<Span> {
  var doubled = List<Span>()
  for shortcode in found {
    span = shortcode.span()
    if doubled.last() is some(outer) and span.start < outer.end { continue }
    if shortcode.closer is not none and tags.has_doubled_brackets(page, span) { doubled.push(span) }
  }

  doubled
}

// The positions of the shortcodes of one name that a closing tag might belong to.
type Candidates { unclosed: List<Size> = [], latest: Size? = none }

// Gives each closing tag to the nearest tag of its name that's still open.
fn pair(take all_tags: List<Tag>) -> List<Shortcode> {
  proved require are_in_order(all_tags)
  claim is_pairing_of(old all_tags, result)
  claim share_no_bytes(result)

  var found = List<Shortcode>(), by_name = Map<Text, Candidates>()
  for at, tag in take all_tags {
    invariant is_pairing_of((old all_tags)[..at], found)
    invariant share_no_bytes(found)
    invariant every name, waiting in by_name {
      every index in waiting.unclosed { index < found.size and awaits_closer(found[index], name) }
    }

    invariant every _, waiting in by_name {
      every j in 0..waiting.unclosed.size {
        every i in 0..j { waiting.unclosed[i] < waiting.unclosed[j] }
      }
    }

    edit candidates = by_name.get_or_insert(tag.name, Candidates {})
    if tag.kind is not :closing {
      candidates.latest = found.size
      if tag.kind is not :self_closing { candidates.unclosed.push(found.size) }
      doubt: Doubt? = if tag.kind is :unreadable { :unreadable } else { none }
      found.push(Shortcode { tag, doubt })
    } else if candidates.unclosed.pop() is some(index) {
      found[index].closer = tag
    } else {
      // The slash in [link url=/fees/]Fees[/link] may not have been meant to close the tag.
      if candidates.latest is some(index) and found[index].tag.kind is :self_closing {
        found[index].mark(:ambiguous)
      }

      found.push(Shortcode { tag, doubt: :never_opened })
    }
  }

  found
}

// Each tag is in a shortcode, and the shortcodes have no other tags.
spec fn is_pairing_of(all_tags: [Tag], found: [Shortcode]) -> Bool {
  (every tag in all_tags {
    any shortcode in found { shortcode.tag == tag or shortcode.closer == tag }
  })
    and every shortcode in found {
      is_well_paired(shortcode)
        and all_tags.has(shortcode.tag)
        and if shortcode.closer is some(closer) { all_tags.has(closer) } else { true }
    }
}

spec fn awaits_closer(shortcode: Shortcode, name: Str) -> Bool {
  shortcode.tag.name == name
    and shortcode.tag.kind is :opening | :unreadable
    and shortcode.closer is none
}

// Pairs the tags that aren't samples in each other way that their author may have meant. A
// shortcode is in doubt unless it has the same closing tag every time.
fn mark_ambiguous(edit found: List<Shortcode>, live_tags: [Tag]) {
  proved require are_in_order(live_tags)
  claim only_adds_doubts(old found, found)

  for reading in [copy live_tags, live_tags.map(with_slash_in_address)] {
    paired = pair(well_spaced(reading))
    mark_paired_otherwise(edit found, paired)
    mark_misspelled(edit found, reading)

    left_open = first_left_open([found, paired])
    without_prose = reading.filter(tag => not is_suspect(tag, found, left_open))
    mark_misspelled(edit found, without_prose)
    mark_paired_otherwise(edit found, pair(well_spaced(without_prose)))
  }
}

// Pairs the tags again as if [/Staff] and [/ staff] were [/staff].
fn mark_misspelled(edit found: List<Shortcode>, reading: [Tag]) {
  proved require are_in_order(reading)
  claim only_adds_doubts(old found, found)

  if not has_slips(reading) { return }
  mark_paired_otherwise(edit found, pair(reading.map(tag => Tag {
    ..tag,
    name: tag.name.lower_ascii(),
  })))
}

// Most pages have none, and needn't be paired again.
fn has_slips(reading: [Tag]) -> Bool {
  var names = Set<Text>()
  for tag in reading {
    if tag.is_misspaced { return true }
    names.add(tag.name)
  }

  Set.of(names.map(name => name.lower_ascii())).size < names.size
}

fn mark_paired_otherwise(edit found: List<Shortcode>, other: [Shortcode]) {
  claim only_adds_doubts(old found, found)

  closers = Map.of(other, shortcode => (shortcode.tag.span.start, shortcode.closer?.span))
  for edit shortcode in found {
    if shortcode.closer?.span != (closers.get(shortcode.tag.span.start) else none) {
      shortcode.mark(:ambiguous)
    }
  }
}

fn with_slash_in_address(tag: Tag) -> Tag {
  Tag { ..tag, kind: if tag.slash_ends_address() { :opening } else { tag.kind } }
}

// Returns where each name first has a tag that one of the pairings never closes.
fn first_left_open(pairings: [[Shortcode]]) -> Map<Text, Size> {
  var first = Map<Text, Size>()
  for found in pairings {
    for shortcode in found {
      tag = shortcode.tag
      if shortcode.closer is not none or tag.kind is :closing | :self_closing { continue }
      edit start = first.get_or_insert(tag.name, tag.span.start)
      start = min(start, tag.span.start)
    }
  }

  first
}

// A tag is only suspected of being prose if it, or an earlier one of its name, is left open.
fn is_suspect(tag: Tag, found: [Shortcode], left_open: Map<Text, Size>) -> Bool {
  tag.kind is :opening | :unreadable
    and left_open.get(tag.name) is some(start)
    and start <= tag.span.start
    and prose.may_take_closer(opened_by(tag, found))
}

fn opened_by(tag: Tag, found: [Shortcode]) -> read Shortcode {
  found[found.partition_point(shortcode => shortcode.tag.span.start < tag.span.start)]
}
