// Pairs opening and closing tags, to find which enclose text and which stand alone.
import ./doubt { Doubt }
import ./shortcode { Shortcode, share_no_bytes }
import ./tags { Tag, are_in_order }

// The positions of the shortcodes of one name that a closing tag might belong to.
type Candidates { unclosed: List<Size> = [], latest: Size? = none }

// Gives each closing tag to the nearest tag of its name that's still open.
pub fn pair(take all_tags: List<Tag>) -> List<Shortcode> {
  proved require are_in_order(all_tags)
  claim is_pairing_of(old all_tags, result)
  claim share_no_bytes(result)

  var found = List<Shortcode>(), by_name = Map<Text, Candidates>()
  for at, tag in take all_tags {
    invariant is_pairing_of((old all_tags)[..at], found)
    invariant share_no_bytes(found)
    invariant every name, waiting in by_name {
      every index in waiting.unclosed { index < found.size and awaits_closer(found[index], name) }
    }

    invariant every _, waiting in by_name {
      every j in 0..waiting.unclosed.size {
        every i in 0..j { waiting.unclosed[i] < waiting.unclosed[j] }
      }
    }

    edit candidates = by_name.get_or_insert(tag.name, Candidates {})
    if tag.kind is not :closing {
      candidates.latest = found.size
      if tag.kind is not :self_closing { candidates.unclosed.push(found.size) }
      doubt: Doubt? = if tag.kind is :unreadable { :unreadable } else { none }
      found.push(Shortcode { tag, doubt })
    } else if candidates.unclosed.pop() is some(index) {
      found[index].closer = tag
    } else {
      // The slash in [link url=/fees/]Fees[/link] may not have been meant to close the tag.
      if candidates.latest is some(index) and found[index].tag.kind is :self_closing {
        found[index].mark(:ambiguous)
      }

      found.push(Shortcode { tag, doubt: :never_opened })
    }
  }

  found
}

// Each tag is in a shortcode, and the shortcodes have no other tags.
spec fn is_pairing_of(all_tags: [Tag], found: [Shortcode]) -> Bool {
  (every tag in all_tags {
    any shortcode in found { shortcode.tag == tag or shortcode.closer == tag }
  })
    and every shortcode in found {
      is_well_paired(shortcode)
        and all_tags.has(shortcode.tag)
        and if shortcode.closer is some(closer) { all_tags.has(closer) } else { true }
    }
}

// A closing tag goes with an opening tag of its name, and a damaged or stray tag is in doubt.
pub spec fn is_well_paired(shortcode: Shortcode) -> Bool {
  tag = shortcode.tag
  if tag.kind is :unreadable | :closing and shortcode.doubt is none { return false }
  closer = shortcode.closer else return true
  tag.kind is :opening | :unreadable and closer.kind is :closing and closer.name == tag.name
}

spec fn awaits_closer(shortcode: Shortcode, name: Str) -> Bool {
  shortcode.tag.name == name
    and shortcode.tag.kind is :opening | :unreadable
    and shortcode.closer is none
}

// Leaves out closing tags such as [/ tab], which are only text.
pub fn well_spaced(take all_tags: List<Tag>) -> List<Tag> {
  all_tags.retain(tag => not tag.is_misspaced)
  all_tags
}
