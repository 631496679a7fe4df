# Reviews

## 2027-01-08, at 581fc96

Tried on the built program:
- About 100 pages and rules by hand: moved text with each other instruction, the ticket's refusals, slips, look-alikes, Markdown, odd encodings, and the gaps that README.md and NOTES.md name.
- 10,000 pages built from known answers, which all matched. On 60,000 tangled pages, all 38,032 renamed tags read back as `--changes` listed them.
- Links, a named pipe, odd file names, private folders, `--out` reached through links and `..`, and a second run on the output.
- Twelve kinds of page at 25,000 and 100,000 repeats. Time grew in step with size, to 2.4 s at most.

Below, "the button rule" is `[button]` with `move text to attribute label`. Each run exits with 0 and gives no warning, unless it says otherwise.

### Bugs, worst first

1. **Brackets that Markdown escapes are rewritten, and the sentence is garbled.** a.md holds `To add one, type \[video id=7\].` The rule is `[video]` with `rename to embed` and `set attribute size to "big"`.
   - Right: the page keeps its bytes. That's how Markdown writes ordinary brackets, which SPEC.md says never change. If the command can't tell, rule 2 in NOTES.md has it leave them and say so.
   - Got: `To add one, type \[embed id=7\ size="big"].` With `group in media` in place of the `set`, it's `\[media][embed id=7\][/media]`. Neither is right even if a widget was meant.
2. **A widget is missing from the inventory if its closing tag is in code or a comment.** The only page is `[source lang="js"]<pre>x = 1[/source]</pre>`, with no rules. `[map id=1]` followed by `<!-- was [/map] -->` does the same.
   - Right: it's in inventory.csv. NOTES.md says that a name is a shortcode if it's given a named attribute outside code and comments, and rule 5 lists every shortcode that remains.
   - Got: "No shortcodes were found.", and the tag is in prose.csv. Such a widget also moves with text: under the button rule, `[button][icon name=x]<!--[/icon]--> Go[/button]` puts the icon in the label, where README.md has the button left alone. Another ordinary use of the name on the site hides this bug.
3. **Places are wrong on a page whose lines end in a lone carriage return.** The page is `one\rtwo\r[button]Go[/button]`, with the button rule and `--changes`.
   - Right: 3:1, as HTML and Markdown count lines. Got: 1:9. Also, a tag straight after a UTF-8 byte-order mark is at 1:2, and not 1:1. The revised pages are right.

### For the owner to decide, worst first

Each follows README.md, NOTES.md or a ticket, but could hurt a user. They use the button rule, unless another is named.

1. **A fence that opens on a list item's line isn't seen.** Its closing fence then opens a block, so later samples lose their protection too. Both samples here are rewritten, despite rule 9:

   `````
   1. ```
      [button]Go[/button]
      ```

   ```
   [button]Go[/button]
   ```
   `````

   So is a sample in a quoted `> ~~~` block, or in backticks on the line after a heading or list item that has a stray backtick.
2. **Moved brackets break the tag in WordPress,** by README.md's account of it. Beside `label="Form [PDF]"`, that takes in real widgets that have no rule, as in `label="Class of [year]"` and `label="[wp:icon name=x] Go"`, and Markdown links and `[[tab]]`.
3. **A slip can move whole paragraphs into a label.** `Click the [button] below. <p>Fees</p> Apply[/button]` becomes `Click the [button label="below. <p>Fees</p> Apply" /]`. `[Button url=a]Press [button] now[/button]` becomes `[Button url=a]Press [button label="now" /]`. A stray `[/buton]` in the text counts as prose, and doesn't stop a move.
4. **Markup moves even when it belongs to the page.** `<strong>[button url=a]Apply</strong>[/button] rest` puts `</strong>` in the label, so the rest is never closed. A button written on three lines of a Markdown block quote gets two `>` marks in its label.
5. **New double quotes can end the quotes around them.** `<a title="a > b" x="[button]Go[/button]">` gets `x="[button label="Go" /]"`. The same happens to `title: "[button]Go[/button]"` in Markdown's front matter, and to a Markdown link's title.
6. **A damaged tag that's reported as left alone can still change.** `[tab title="[button url="a"]Go[/button]"]x[/tab]` has the button in its title rewritten. With a rule for `tab`, the run exits with 1 and says "left [tab] alone".
7. **An addition splits an address from its last slash.** Under `set attribute lang to "en"`, `[link url=/fees/]` becomes `[link url=/fees lang="en"/]`.
8. **Pages that are private only by a folder above PAGES** are copied for anyone to read.
9. **`--changes` shows `�` for a line break or a Windows-1252 letter in moved text,** so such a label can't be approved exactly. The page gets the right bytes.
