// Finds a page's shortcodes, by pairing its tags and then running each pass that casts doubt.
import ./ambiguity
import ./markup { Format }
import ./nesting { doubts_overlaps }
import ./pairing { is_well_paired, pair, well_spaced }
import ./prose
import ./samples { doubts_samples, is_sample }
import ./shortcode { Shortcode, share_no_bytes, was_read_from }
import ./spans { Span }
import ./tags { Tag, are_in_order, is_on_page, notes_backslash }

// Returns all that may be a shortcode, in the order that they begin. That includes prose like
// [sic].
pub fn find_all(page: [u8], format: Format) -> List<Shortcode> {
  claim every shortcode in result { was_read_from(page, shortcode) }
  claim every shortcode in result { notes_backslashes(page, format, shortcode) }
  claim every shortcode in result { is_well_paired(shortcode) }
  claim share_no_bytes(result)
  claim doubts_samples(result, markup.code_spans(page, format))
  claim doubts_overlaps(result)

  all_tags = tags_outside_doubled_brackets(page, format)
  code = markup.code_spans(page, format)
  var found = pair(well_spaced(all_tags))

  // A shortcode keeps its first doubt, so this order decides which reason is reported.
  samples.mark_samples(edit found, code)
  prose.mark_link_labels(edit found, page)
  ambiguity.mark_ambiguous(edit found, all_tags.filter(tag => not is_sample(tag, code)))
  ambiguity.mark_misspelled(edit found, all_tags)
  nesting.mark_overlapping(edit found)
  found
}

spec fn notes_backslashes(page: [u8], format: Format, shortcode: Shortcode) -> Bool {
  notes_backslash(page, format, shortcode.tag)
    and notes_backslash(page, format, shortcode.closer else shortcode.tag)
}

// All of [[a]…[/a]] is text, so the tags outside it are paired again without the ones in it.
fn tags_outside_doubled_brackets(page: [u8], format: Format) -> List<Tag> {
  claim every tag in result { tag.is_misspaced or is_on_page(page, tag) }
  claim every tag in result { notes_backslash(page, format, tag) }
  claim are_in_order(result)

  var kept = tags.find_all(page, format)
  loop {
    doubled = pairs_in_doubled_brackets(page, pair(well_spaced(copy kept)))
    if doubled.is_empty() { return kept }
    kept.retain(tag => not tag.begins_in(doubled))
  }
}

fn pairs_in_doubled_brackets(page: [u8], found: [Shortcode]) -> List<Span> {
  var doubled = List<Span>()
  for shortcode in found {
    span = shortcode.span()
    if doubled.last() is some(outer) and span.start < outer.end { continue }
    if shortcode.closer is not none and tags.has_doubled_brackets(page, span) { doubled.push(span) }
  }

  doubled
}
