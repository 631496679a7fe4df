fn is_code(page: Str) -> Bool {
  at = page.find('*') else panic("a star marks the place to look at")
  code_spans(page).any(span => span.start <= at < span.end)
}

test "comments and code elements" {
  expect is_code(each("<!-- * -->", "<CODE>*</code>", "<pre\nid=a><b></b>*</pre>", "<script>*"))
  expect is_code("<pre></prefix>*</pre>")
}

test "each element that holds code" {
  name = each("code", "kbd", "pre", "samp", "script", "style", "textarea")
  expect is_code("<{name}>*</{name}>")
  expect not is_code("<{name}></{name}>*")
}

test "an element isn't ended by an end tag that's for one inside it, or in a comment" {
  expect is_code(each("<kbd><kbd>Ctrl</kbd>+*</kbd>", "<pre><!-- </pre> -->*</pre>"))
}

test "the rest of a page" {
  expect not is_code(
    each("*<code>", "<!-- <pre> -->*", "<!-->*", "<kbd></KBD >*", "<prefix>*", "*<")
  )
}
