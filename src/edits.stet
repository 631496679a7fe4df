// Builds a revised page from the original and a list of edits. Nothing else makes a page.
import ./spans { Span }

// Replaces a span of the original page. An empty span makes it an insertion.
pub data Edit { span: Span, bytes: List<u8> }

pub fn apply(page: [u8], edits: [Edit]) -> List<u8> {
  proved require every i in 1..edits.size { edits[i - 1].span.end <= edits[i].span.start }
  proved require every change in edits { change.span.end <= page.size }
  claim keeps_the_rest(page, edits, result)
  claim writes_each(edits, result)
  claim adds_nothing_else(page, edits, result)

  var out = List<u8>(), done = 0
  for index, change in edits {
    // `done` is where the last edit ended.
    invariant done == if index == 0 { 0 } else { edits[index - 1].span.end }
    invariant out.size == done + edits[..index].sum(earlier => growth(earlier))
    invariant writes_each(edits[..index], out)
    invariant every at in 0..done {
      if not is_replaced(edits, at) { out.get(moved(edits, at)) == page[at] }
    }

    prove every at in done..change.span.start { moved(edits, at) == out.size + at - done } by {
      moves_by_earlier_edits(edits, index, at)
    }

    out.extend(page[done..change.span.start])
    out.extend(change.bytes)
    done = change.span.end
  }

  prove every at in done..page.size { moved(edits, at) == out.size + at - done } by {
    moves_by_earlier_edits(edits, edits.size, at)
  }

  out.extend(page[done..])
  out
}

// Every byte that no edit replaces is in `revised`, moved only by the edits before it.
pub spec fn keeps_the_rest(page: [u8], edits: [Edit], revised: [u8]) -> Bool {
  every at in 0..page.size {
    if not is_replaced(edits, at) { revised.get(moved(edits, at)) == page[at] }
  }
}

// Each edit's bytes are in `revised`, in place of its span.
pub spec fn writes_each(edits: [Edit], revised: [u8]) -> Bool {
  every i, change in edits {
    appears_at(
      revised,
      change.bytes,
      change.span.start + edits[..i].sum(earlier => growth(earlier)),
    )
  }
}

pub spec fn adds_nothing_else(page: [u8], edits: [Edit], revised: [u8]) -> Bool {
  revised.size == page.size + edits.sum(change => growth(change))
}

spec fn is_replaced(edits: [Edit], at: Int) -> Bool {
  any change in edits { change.span.start <= at < change.span.end }
}

spec fn growth(change: Edit) -> Int { change.bytes.size - (change.span.end - change.span.start) }

spec fn moved(edits: [Edit], at: Int) -> Int {
  at + edits.sum(change => if change.span.end <= at { growth(change) } else { 0 })
}

proof fn moves_by_earlier_edits(edits: [Edit], count: Int, at: Int) {
  require 0 <= count <= edits.size
  require every i in 1..edits.size { edits[i - 1].span.end <= edits[i].span.start }
  require count == 0 or edits[count - 1].span.end <= at
  require count == edits.size or at < edits[count].span.start
  claim moved(edits, at) == at + edits[..count].sum(change => growth(change))
}
