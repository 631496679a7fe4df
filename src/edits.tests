fn replacing(start: Size, end: Size, text: Str) -> Edit {
  Edit { span: Span { start, end }, bytes: text.bytes }
}

test "insertions, replacements and removals" {
  edits = [replacing(0, 0, "<"), replacing(0, 1, "AA"), replacing(2, 4, ""), replacing(5, 5, ">")]
  expect apply("abcde", edits) == "<AAbe>".bytes
}

test "bytes that aren't UTF-8 are kept" {
  expect apply([0xe9, 'a', 0xff], [replacing(1, 2, "b")]) == [0xe9, 'b', 0xff]
}

test "no edits leave a page as it was" (page: List<u8>) { expect apply(page, []) == page }
