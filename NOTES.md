# Notes

## Rules that must always hold
1. Nothing on my page changes outside the tags that were rewritten, not even one byte.
2. Brackets in my prose aren't taken for a widget. If the command can't tell, as with a bare word or a phrase that has a rule, it doesn't rename, remove or group them, and it says so. The only exception is a tag that my rule lets look like that, by `may be a bare word` or `may have unnamed values`.
3. A sample in a Markdown page's backticks or fences, or with a backslash before a bracket there, is never rewritten, and is reported if it has a rule.
4. A tag isn't rewritten if a slip of case or spacing decides which closing tag it gets.
5. No attribute and no enclosed text is lost, even on purpose. A tag whose rule would lose one is left as it was, and reported.
6. No value is changed, added or overwritten except as my rule declares, and a rewritten tag reads back with exactly the names and values that its rule gave it.
7. Text moves only where my rule says so, never holds a bracket, and isn't also left on the page.
8. Neighbors are grouped only when nothing but whitespace separates them.
9. The inventory has every shortcode that wasn't rewritten, and none of the new ones. An undamaged tag with a named attribute is never listed as prose.
10. `--changes` lists each rewritten shortcode once, with the opening tag that `--out` writes, even if its only change is that it joins a new group.
11. My original pages are never written to, and I get the whole output or none of it.
12. What was private in my pages is private in the output.

## Other rules

### Reading tags
- The syntax is WordPress's, within the limits in README.md.
- A tag's name is any run of letters, digits, `_` and `-` that has a letter and doesn't begin with `-`. So `[2nd ed.]` is listed as prose, and `[1]` and `[2026-27]` aren't listed. Its case matters. An attribute's case doesn't.
- Whitespace is space, tab, line feed, carriage return and form feed. `&nbsp;` and `<br>` aren't.
- A tag is damaged if it has an odd space, such as a no-break one, outside its quotes, markup straight after its name, curly quotes around a value, or an unfinished quote. Odd spaces and curly quotes count in UTF-8, in Windows-1252 and as entities. A quote counts as unfinished if the brackets in it don't balance, as in `title="a]"`.
- `\[video id="7"\]` is a whole tag in Markdown, and a damaged one elsewhere.

### Prose
- A name is a shortcode if it has a rule, if an undamaged tag anywhere gives it a named attribute, or if it has a closing slash or a closing tag, even a stray one, outside code and comments. In a damaged tag, only the first attribute counts, and only if neither that tag nor its closing tag is in code or a comment. A heading with no instructions is a rule too.
- A subscript comes straight after an ASCII letter, a digit or `_`, or straight after a subscript that holds nothing else, as in `x[1][map]` and `x[][map]`.
- Without `may be a bare word`, a bare word is reported even if its rule would change nothing.

### Code in Markdown
- Whichever begins first, of a fenced block, a backtick span, an HTML comment and a code element, holds until its own end.
- A fenced block begins at a line that starts, after any spaces, tabs, `>` marks and list markers, with three or more backticks or tildes, and has no further backtick. It ends with the next line that has only whitespace around a run of at least as many, or at the page's end. That line may begin with `>` marks just if the first had one.
- A list marker is `-`, `+`, `*`, or digits and then `.` or `)`, with a space or tab after it.
- A span goes from a run of backticks to the next run of the same length, with no blank line or fence between. A run with no partner is text, and a backslash escapes no backtick.

### Unclear closing tags
- A pair with no named attributes is left alone if an earlier tag of its name on the page is never closed, since its opening tag may be prose.
- A tag is left alone if it would gain, lose or change its closing tag, were such a tag prose, the tags in code not there, or the slash in `[link url=/fees/]` part of the address. An address is an unquoted value that has a dot or another slash.
- So is one that would, were case ignored in names, and spaces, odd ones too, ignored around the name in closing tags. That's tried on the page as it stands, and on each of those other readings. Otherwise `[/Staff]` is a tag of another name, and `[/ staff]` is text.

### Applying a rule
- Each tag gets one rule, once. The rule for its new name isn't applied in the same run.
- A renamed tag that stands alone gains a slash if its new name is a container's, or is closed on that page.
- Unwrapping a tag that stands alone removes it.
- A shortcode isn't unwrapped if either of its tags stands between brackets: leaving whole tags out of account, the nearest bracket before it is `[` and the nearest after it is `]`. A word like `[sic]` is a whole tag, and a damaged tag isn't.
- A value that `name values` doesn't name counts as lost if the rule lists the attributes that it allows.
- A name in `name values` only clashes with another attribute if a value is given it. So under `name values id size`, `[video x7 size=big /]` is rewritten.
- A name that a rule gives or adds is written as the rule spells it. An attribute that's already there keeps its own spelling unless it's renamed.
- A changed value keeps its spacing and its kind of quotes. It gets double quotes if single ones would hold an apostrophe, or if it had none and isn't now a run of ASCII letters, digits, `_` and `-`.
- The nearest angle bracket before a tag is looked for on the original page, even in code or in another tag's value. The letter after it has to be ASCII.
- A shortcode in text that can't move is still rewritten by its own rule.
- A rule that's refused for what it combines, and not for repeating itself, is refused at its heading's line.

### Which reason is reported
- A tag that's left alone gets one reason: a doubt, or else the first lost attribute as the page has it, two attributes with one name, lost text, or quotes inside an HTML tag, in that order. A clash of closing tags is only looked for among the tags that have none of those.
- A sample that's damaged, or closes nothing, gets that reason. Any other sample is reported as code, even if it's a bare word.
- A tag that has text to move, and has NAME once its attributes are renamed and its values named, is reported as having two attributes with one name, even if the two values are the same.

### Groups
- A tag with no neighbor gets a container too, unless its rule asks for a larger group.
- Where rules share a container, a run is grouped if it's large enough for any of its members.
- Neighbors are judged on the original page. A tag that's left alone splits a group, but the tags inside it are still rewritten.
- A pair whose tags are both in code or comments isn't a container, and doesn't come between a tag and its container.

### Files
- A folder is only copied if there's a page below it. Whoever may list it but not enter it can do neither with the copy.
- A top-level .git isn't entered. A page that can't be read stops the run.
