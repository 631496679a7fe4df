// Casts doubt on shortcodes that overlap, where one should be inside the other.
import ./shortcode { Shortcode, has_no_empty_tag, only_adds_doubts, share_no_bytes }

// Marks both shortcodes in [a][b][/a][/b].
pub fn mark_overlapping(edit found: List<Shortcode>) {
  proved require share_no_bytes(found)
  proved require every shortcode in found { has_no_empty_tag(shortcode) }
  claim only_adds_doubts(old found, found)
  claim doubts_overlaps(found)

  boundaries = sorted_boundaries(found)

  // `unmarked` is a part of `open`. Keeping it apart means that no shortcode is visited twice.
  var open = List<Size>(), unmarked = List<Size>()
  spec given = found
  spec var reached = -1
  for at, (position, index) in boundaries {
    invariant reached == if at == 0 { -1 } else { boundaries[at - 1].0 }
    invariant is_stack_of(given, open, reached) and is_stack_of(given, unmarked, reached)
    invariant every i, shortcode in given {
      if is_open_at(shortcode, reached) {
        open.has(i) and (unmarked.has(i) or found[i].doubt is not none)
      }
    }

    // Both are marked by the time that the first is closed.
    invariant every i, first in given {
      every j, second in given {
        if overlaps(first, second) and first.content().end <= reached {
          found[i].doubt is not none and found[j].doubt is not none
        }
      }
    }

    prove every i, shortcode in given {
      if shortcode.closer is some(closer) and i != index {
        not reached < shortcode.tag.span.start <= position
          and not reached < closer.span.start <= position
      }
    }

    spec reached = position
    if position == found[index].tag.span.start {
      open.push(index)
      unmarked.push(index)
      continue
    }

    while open.last() is some(last) and found[last].content().end <= position { _ = open.pop() }
    if open.last() is some(last) and last > index { found[index].mark(:overlapping) }

    spec marked = found
    while unmarked.last() is some(last) and last >= index {
      invariant only_adds_doubts(marked, found)
      invariant every i, shortcode in given {
        if is_open_at(shortcode, position) { unmarked.has(i) or found[i].doubt is not none }
      }

      if last > index { found[last].mark(:overlapping) }
      _ = unmarked.pop()
    }
  }
}

pub spec fn doubts_overlaps(found: [Shortcode]) -> Bool {
  every first in found {
    every second in found {
      if overlaps(first, second) { first.doubt is not none and second.doubt is not none }
    }
  }
}

// The second begins inside the first, and ends outside it.
pub spec fn overlaps(first: Shortcode, second: Shortcode) -> Bool {
  first.closer is some(first_closer)
    and second.closer is some(second_closer)
    and first.tag.span.start
      < second.tag.span.start
      < first_closer.span.start
      < second_closer.span.start
}

spec fn is_open_at(shortcode: Shortcode, position: Int) -> Bool {
  shortcode.closer is some(closer) and shortcode.tag.span.start <= position < closer.span.start
}

// The stack has the indexes of shortcodes that began by `position`, in order.
spec fn is_stack_of(found: [Shortcode], stack: [Size], position: Int) -> Bool {
  every j, index in stack {
    index < found.size
      and found[index].tag.span.start <= position
      and every i in 0..j { stack[i] <= index }
  }
}

// Returns where each tag of a pair begins, with its shortcode's index.
fn sorted_boundaries(found: [Shortcode]) -> List<(Size, Size)> {
  claim every j in 0..result.size {
    every i in 0..j { result[i].0 <= result[j].0 }
  }

  claim every (position, index) in result {
    found.get(index) is some(shortcode)
      and shortcode.closer is some(closer)
      and (position == shortcode.tag.span.start or position == closer.span.start)
  }

  claim every index, shortcode in found {
    if shortcode.closer is some(closer) {
      result.has((shortcode.tag.span.start, index)) and result.has((closer.span.start, index))
    }
  }

  var boundaries = List<(Size, Size)>()
  for index, shortcode in found {
    closer = shortcode.closer else continue
    boundaries.extend([(shortcode.tag.span.start, index), (closer.span.start, index)])
  }

  boundaries.sort()

  boundaries
}
