// Casts doubt on shortcodes whose tags could be paired in more than one way.
import ./pairing { pair, well_spaced }
import ./prose
import ./shortcode { Shortcode, only_adds_doubts }
import ./tags { Tag, are_in_order }

// Pairs the tags that aren't samples in each other way that their author may have meant. A
// shortcode is in doubt unless it has the same closing tag every time.
pub fn mark_ambiguous(edit found: List<Shortcode>, live_tags: [Tag]) {
  proved require are_in_order(live_tags)
  claim only_adds_doubts(old found, found)

  mark_by_reading(edit found, live_tags)
  if live_tags.any(tag => tag.slash_ends_address()) {
    mark_by_reading(edit found, live_tags.map(with_slash_in_address))
  }
}

// Pairs these tags both with and without the ones that may be prose.
fn mark_by_reading(edit found: List<Shortcode>, reading: [Tag]) {
  proved require are_in_order(reading)
  claim only_adds_doubts(old found, found)

  paired = pair(well_spaced(reading))
  mark_paired_otherwise(edit found, paired)
  mark_misspelled(edit found, reading)

  without_prose = without_suspects(reading, found, first_left_open([found, paired]))
  mark_misspelled(edit found, without_prose)
  mark_paired_otherwise(edit found, pair(well_spaced(without_prose)))
}

fn with_slash_in_address(tag: Tag) -> Tag {
  Tag { ..tag, kind: if tag.slash_ends_address() { :opening } else { tag.kind } }
}

fn mark_paired_otherwise(edit found: List<Shortcode>, other: [Shortcode]) {
  claim only_adds_doubts(old found, found)

  closers = Map.of(other, shortcode => (shortcode.tag.span.start, shortcode.closer?.span))
  for edit shortcode in found {
    if shortcode.closer?.span != (closers.get(shortcode.tag.span.start) else none) {
      shortcode.mark(:ambiguous)
    }
  }
}

// Pairs the tags again as if [/Staff] and [/ staff] were [/staff].
pub fn mark_misspelled(edit found: List<Shortcode>, reading: [Tag]) {
  proved require are_in_order(reading)
  claim only_adds_doubts(old found, found)

  if not has_slips(reading) { return }
  mark_paired_otherwise(edit found, pair(reading.map(tag => Tag {
    ..tag,
    name: tag.name.lower_ascii(),
  })))
}

// Most pages have none, and needn't be paired again.
fn has_slips(reading: [Tag]) -> Bool {
  var names = Set<Text>()
  for tag in reading {
    if tag.is_misspaced { return true }
    names.add(tag.name)
  }

  Set.of(names.map(name => name.lower_ascii())).size < names.size
}

// Returns where each name first has a tag that one of the pairings never closes.
fn first_left_open(pairings: [[Shortcode]]) -> Map<Text, Size> {
  var first = Map<Text, Size>()
  for found in pairings {
    for shortcode in found {
      tag = shortcode.tag
      if shortcode.closer is not none or tag.kind is :closing | :self_closing { continue }
      edit start = first.get_or_insert(tag.name, tag.span.start)
      start = min(start, tag.span.start)
    }
  }

  first
}

// Leaves out each tag that may be prose, and may have taken another's closing tag.
fn without_suspects(reading: [Tag], found: [Shortcode], left_open: Map<Text, Size>) -> List<Tag> {
  proved require are_in_order(reading)
  claim are_in_order(result)

  // Both lists are in order, so one pass finds each opening tag's shortcode.
  var at = 0
  reading.filter(tag => {
    if not is_contested(tag, left_open) { return true }
    while found[at].tag.span.start < tag.span.start { at += 1 }
    not prose.may_take_closer(found[at])
  })
}

// An opening tag is only suspected if it, or an earlier one of its name, is left open.
fn is_contested(tag: Tag, left_open: Map<Text, Size>) -> Bool {
  tag.kind is :opening | :unreadable
    and left_open.get(tag.name) is some(start)
    and start <= tag.span.start
}
