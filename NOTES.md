# Notes

## Rules that must always hold
1. Nothing on my page changes outside the tags that were rewritten, not even one byte.
2. Brackets in my prose aren't taken for a widget. If the command can't tell, it leaves them and says so, unless my rule says that the tag may look like that.
3. No attribute and no enclosed text is lost. A tag whose rule would lose one is left as it was, and reported.
4. Neighbors are grouped only when nothing but whitespace separates them.
5. Every shortcode that wasn't rewritten is in the inventory. An undamaged tag with a named attribute is never listed as prose.
6. My original pages are never written to, and I get the whole output or none of it.
7. A bare word is never renamed, removed or made a member of a group unless its rule says `may be a bare word`. Nor is a phrase, unless it says `may have unnamed values`.
8. Every bare word or phrase that has a rule and is left alone is reported.
9. A sample in a Markdown page's backticks or fences, or with a bracket that Markdown escapes, is never rewritten, and is reported if it has a rule.
10. A tag isn't rewritten if a slip of case or spacing decides which closing tag it gets.
11. What was private in my pages is private in the output.
12. No value is changed, added or overwritten except as my rule declares.
13. A rewritten tag reads back with exactly the names and values that its rule gave it.
14. `--changes` lists each rewritten shortcode once, with the opening tag that `--out` writes.
15. Text moves only where my rule says so, never holds a bracket, and isn't also left on the page.
16. Moving text has no effect on the pages or lists of a rules file that has no `move text to attribute`.

## Other rules
- The syntax is WordPress's, within the limits in README.md.
- No rule can drop an attribute, even on purpose.
- A tag with no neighbor gets a container too, unless its rule asks for a larger group.
- The inventory lists only the shortcodes that weren't rewritten, and not the new ones.
- A tag's name is any run of letters, digits, `_` and `-` that has a letter and doesn't begin with `-`. So `[2nd ed.]` is listed as prose, and `[1]` and `[2026-27]` aren't listed. Its case matters. An attribute's case doesn't.
- A name is a shortcode if it has a rule, if an undamaged tag anywhere gives it a named attribute, or if it has a closing slash or a closing tag, even a stray one, outside code and comments. In a damaged tag, only the first attribute counts, and only if neither that tag nor its closing tag is in code or a comment. A heading with no instructions is a rule too.
- An unclosed tag with named attributes stands alone if the site has more of those than pairs of its name. A bare word or a phrase does only if the site has no such pairs and its rule doesn't unwrap.
- `items[map]`, `[map](/campus)`, `[map]:` and a Markdown link's label may be prose, so they're left alone, even under `may be a bare word`. The same goes for a phrase, even under `may have unnamed values`.
- A subscript comes straight after an ASCII letter, a digit or `_`, or straight after a subscript that holds nothing else, as in `x[1][map]` and `x[][map]`.
- Without `may be a bare word`, a bare word is reported even if its rule would change nothing. The reason is "it may be prose", unless it's in code or is "either prose or never closed".
- `[[tab]]` and all of `[[tab]…[/tab]]` are escaped text, and aren't listed anywhere.
- A tag is left alone if it has an odd space, such as a no-break one, outside its quotes, or markup such as `<br>` straight after its name. Odd spaces and curly quotes count in UTF-8, in Windows-1252 and as entities.
- A tag in an HTML comment, or in a code, kbd, pre, samp, script, style or textarea element, is left alone.
- In a page that ends in .md or .markdown, in any case, fenced blocks and backtick spans are code too. Whichever begins first, of these and HTML's code and comments, holds until its own end. Indenting protects nothing.
- A fenced block begins at a line that starts, after any spaces, tabs, `>` marks and list markers, with three or more backticks or tildes, and has no further backtick. It ends with the next line that has only whitespace around a run of at least as many, or at the page's end. That line may begin with `>` marks just if the first had one.
- A list marker is `-`, `+`, `*`, or digits and then `.` or `)`, with a space or tab after it.
- A span goes from a run of backticks to the next run of the same length, with no blank line or fence between. A run with no partner is text, and a backslash escapes no backtick.
- `\[video id="7"\]` is a whole tag in Markdown, and a damaged one elsewhere. As in code, an escaped tag that's otherwise damaged, or closes nothing, gets that reason instead.
- A tag with an unfinished quote or curly quotes around a value is left alone. A quote counts as unfinished if the brackets in it don't balance, as in `title="a]"`.
- A pair with no named attributes is left alone if an earlier tag of its name on the page is never closed, since its opening tag may be prose.
- A tag is left alone if it would gain, lose or change its closing tag, were such a tag prose, the tags in code not there, or the slash in `[link url=/fees/]` part of the address. An address is an unquoted value that has a dot or another slash.
- So is one that would, were case ignored in names, and spaces, odd ones too, ignored around the name in closing tags. That's tried on the page as it stands, and on each of those other readings. Otherwise `[/Staff]` is a tag of another name, and `[/ staff]` is text.
- A tag is left alone if its new closing tag could pair with another tag, or if unwrapping or grouping it could turn a bracket beside it into a tag or an escape.
- A shortcode isn't unwrapped if either of its tags stands between brackets: leaving whole tags out of account, the nearest bracket before it is `[` and the nearest after it is `]`. A word like `[sic]` is a whole tag, and a damaged tag isn't.
- A renamed tag that stands alone gains a slash if its new name is a container's, or is closed on that page.
- Each tag gets one rule, once. The rule for its new name isn't applied in the same run.
- Unwrapping a tag that stands alone removes it.
- A value that `name values` doesn't name counts as lost if the rule lists the attributes that it allows.
- A name in `name values` only clashes with another attribute if a value is given it. So under `name values id size`, `[video x7 size=big /]` is rewritten.
- A name that a rule gives or adds is written as the rule spells it. An attribute that's already there keeps its own spelling unless it's renamed.
- A changed value keeps its spacing and its kind of quotes. It gets double quotes if single ones would hold an apostrophe, or if it had none and isn't now a run of ASCII letters, digits, `_` and `-`.
- A tag that's left alone gets one reason: a doubt, or else the first lost attribute as the page has it, two attributes with one name, lost text, or quotes inside an HTML tag, in that order. A clash of closing tags is only looked for among the tags that have none of those.
- The nearest angle bracket before a tag is looked for on the original page, even in code or in another tag's value. The letter after it has to be ASCII.
- A rule is refused at its heading's line if it unwraps and moves text or has an instruction about values, if it writes what its `allow` lines forbid, or if it sets, changes or limits the values of the attribute that its text moves to.
- Text that can't be a value is reported as lost text. A shortcode in it is still rewritten by its own rule.
- A tag that has text to move, and has NAME once its attributes are renamed and its values named, is reported as having two attributes with one name, even if the two values are the same.
- `--changes` also lists a shortcode whose only change is that it joins a new group.
- Whitespace is space, tab, line feed, carriage return and form feed. `&nbsp;` and `<br>` aren't.
- Neighbors are judged on the original page. A tag that's left alone splits a group, but the tags inside it are still rewritten.
- A pair whose tags are both in code or comments isn't a container, and doesn't come between a tag and its container.
- Where rules share a container, a run is grouped if it's large enough for any of its members.
- A folder is only copied if there's a page below it. Whoever may list it but not enter it can do neither with the copy.
- Links, special files and pages with a UTF-16 byte-order mark are skipped and reported. A top-level .git isn't entered. A page that can't be read stops the run.
