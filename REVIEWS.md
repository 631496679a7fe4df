# Reviews

## 2027-01-08, at 581fc96

Tried on the built program:
- About 100 pages and rules by hand: moved text with each other instruction, the ticket's refusals, slips, look-alikes, Markdown, odd encodings, and the gaps that README.md and NOTES.md name.
- 10,000 pages built from known answers, which all matched. On 60,000 tangled pages, all 38,032 renamed tags read back as `--changes` listed them.
- Links, a named pipe, odd file names, private folders, `--out` reached through links and `..`, and a second run on the output.
- Twelve kinds of page at 25,000 and 100,000 repeats. Time grew in step with size, to 2.4 s at most.

Below, "the button rule" is `[button]` with `move text to attribute label`. Each run exits with 0 and gives no warning, unless it says otherwise.

### Bugs, worst first

1. **Brackets that Markdown escapes are rewritten, and the sentence is garbled.** a.md holds `To add one, type \[video id=7\].` The rule is `[video]` with `rename to embed` and `set attribute size to "big"`.
   - Right: the page keeps its bytes. That's how Markdown writes ordinary brackets, which SPEC.md says never change. If the command can't tell, rule 2 in NOTES.md has it leave them and say so.
   - Got: `To add one, type \[embed id=7\ size="big"].` With `group in media` in place of the `set`, it's `\[media][embed id=7\][/media]`. Neither is right even if a widget was meant.
2. **A widget is missing from the inventory if its closing tag is in code or a comment.** The only page is `[source lang="js"]<pre>x = 1[/source]</pre>`, with no rules. `[map id=1]` followed by `<!-- was [/map] -->` does the same.
   - Right: it's in inventory.csv. NOTES.md says that a name is a shortcode if it's given a named attribute outside code and comments, and rule 5 lists every shortcode that remains.
   - Got: "No shortcodes were found.", and the tag is in prose.csv. Such a widget also moves with text: under the button rule, `[button][icon name=x]<!--[/icon]--> Go[/button]` puts the icon in the label, where README.md has the button left alone. Another ordinary use of the name on the site hides this bug.
3. **Places are wrong on a page whose lines end in a lone carriage return.** The page is `one\rtwo\r[button]Go[/button]`, with the button rule and `--changes`.
   - Right: 3:1, as HTML and Markdown count lines. Got: 1:9. Also, a tag straight after a UTF-8 byte-order mark is at 1:2, and not 1:1. The revised pages are right.

### For the owner to decide, worst first

Each follows README.md, NOTES.md or a ticket, but could hurt a user. They use the button rule, unless another is named.

1. **A fence that opens on a list item's line isn't seen.** Its closing fence then opens a block, so later samples lose their protection too. Both samples here are rewritten, despite rule 9:

   `````
   1. ```
      [button]Go[/button]
      ```

   ```
   [button]Go[/button]
   ```
   `````

   So is a sample in a quoted `> ~~~` block, or in backticks on the line after a heading or list item that has a stray backtick.
2. **Moved brackets break the tag in WordPress,** by README.md's account of it. Beside `label="Form [PDF]"`, that takes in real widgets that have no rule, as in `label="Class of [year]"` and `label="[wp:icon name=x] Go"`, and Markdown links and `[[tab]]`.
3. **A slip can move whole paragraphs into a label.** `Click the [button] below. <p>Fees</p> Apply[/button]` becomes `Click the [button label="below. <p>Fees</p> Apply" /]`. `[Button url=a]Press [button] now[/button]` becomes `[Button url=a]Press [button label="now" /]`. A stray `[/buton]` in the text counts as prose, and doesn't stop a move.
4. **Markup moves even when it belongs to the page.** `<strong>[button url=a]Apply</strong>[/button] rest` puts `</strong>` in the label, so the rest is never closed. A button written on three lines of a Markdown block quote gets two `>` marks in its label.
5. **New double quotes can end the quotes around them.** `<a title="a > b" x="[button]Go[/button]">` gets `x="[button label="Go" /]"`. The same happens to `title: "[button]Go[/button]"` in Markdown's front matter, and to a Markdown link's title.
6. **A damaged tag that's reported as left alone can still change.** `[tab title="[button url="a"]Go[/button]"]x[/tab]` has the button in its title rewritten. With a rule for `tab`, the run exits with 1 and says "left [tab] alone".
7. **An addition splits an address from its last slash.** Under `set attribute lang to "en"`, `[link url=/fees/]` becomes `[link url=/fees lang="en"/]`.
8. **Pages that are private only by a folder above PAGES** are copied for anyone to read.
9. **`--changes` shows `�` for a line break or a Windows-1252 letter in moved text,** so such a label can't be approved exactly. The page gets the right bytes.

## 2027-01-08, second review, at 4fe32e7

The code is the same as above, so those findings stand, and aren't repeated. Tried on the built program:
- About 80 pages by hand: prose that has addresses or equals signs, links, subscripts, existing containers, escapes, text that resembles code, damaged closing tags and invisible characters.
- 60,000 tangled pages with rules that rename, unwrap and group. After 61,903 rewrites, each revised page's inventory had the expected names and forms, and new containers were all closed.
- 21 pairs of folder and page permissions, a private `--out`, folders 300 deep, rules from a pipe, odd options, and a full disk under the report. Nothing leaked or was lost.
- Sites of 20,000 pages, with up to 1,000 rules, took 3.1 s at most. A 100 MB page took 0.7 s.

Below, the rule is `[video]` with `rename to media`, unless another is named. Each run exits with 0 and gives no warning, unless it says otherwise.

### Bugs, worst first

1. **Prose that ends in an address's slash is rewritten.** The page is `Tides [video available at https://uni.example/talks/].`
   - Right: it's left alone as "it may be prose", as it is without that last slash. SPEC.md says that brackets in prose never change, and README.md that a phrase is never rewritten without `may have unnamed values`.
   - Got: `Tides [media available at https://uni.example/talks/].` Likewise, one `[see https://uni.example/fees/]` puts `[see above]` in inventory.csv as a shortcode.
2. **A Markdown link is rewritten if its words include an equals sign.** a.md holds `See the [video of the n=30 trial](/t.mp4).`
   - Right: it's left alone and reported, as it is without `n=30`. It's prose (rule 2), and NOTES.md says that links and their labels are left alone.
   - Got: `See the [media of the n=30 trial](/t.mp4).` In `See [video on E=mc2].`, with the line `[Video on E=mc2]: /t.mp4` below, only the first is renamed, so the link is lost. In HTML, `[video of the <a href=/talk>talk</a>]` is renamed too.
3. **A tag that's already in its container gets a second one.** The page is `[tabs][tab]a[/tab]<!-- [/tabs] -->[tab]b[/tab][/tabs]`. The rule is `[tab]` with `rename to panel` and `group in tabs`.
   - Right: no new container, since README.md adds none for tags that are "already directly in one". If it's unclear where `[tabs]` ends, the tab should be left alone and reported.
   - Got: `[tabs][panel]a[/panel]<!-- [/tabs] -->[tabs][panel]b[/panel][/tabs][/tabs]`. `[tabs url=/fees/][tab]a[/tab][/tabs]` and `[Tabs][tab]a[/tab][/tabs]` also get a second container.
4. **Text that only resembles a code element hides the page's later widgets from the inventory.** The only page is `<img alt="The <style> tag"> [gallery id=1]`.
   - Right: the gallery is in inventory.csv (rule 5). It has a named attribute, and the page has no style element.
   - Got: "No shortcodes were found.", and it's in prose.csv. The same follows `<svg><style type="text/css"/></svg>`, and `\<pre>` in Markdown. A widget that has a rule is wrongly reported as being in code, with exit code 1.
5. **`name values` writes into an HTML line break.** The page is `[video id=1<br />`, a line feed, and `size=big]`. The rule also has `name values q`.
   - Right: it's left alone as damaged, as it is when the values are quoted. The tag has no unnamed value (rule 12).
   - Got: `[media id=1<br q=/>` and `size=big]`. And `change attribute id from "1" to "2"` misses this id, though the tag is renamed.

### For the owner to decide, worst first

1. **A damaged closing tag is left behind with its text.** Under `[staff]` with `rename to person` and `allow no text`, `[staff id=1]Dean[\staff]` becomes `[person id=1]Dean[\staff]`, and neither CSV file mentions it. So it goes with `[ /staff]`, `[/staff id=1]` and `[/<span>staff</span>]`. The ticket on slips named only case and spaces around the name.
2. **Two rules can nest a tag in one of its own name.** With `warning` and `tip` both renamed to `callout`, `[warning]a [tip]b[/tip] c[/warning]` becomes `[callout]a [callout]b[/callout] c[/callout]`. By README.md's account, WordPress pairs that differently.
3. **Rules are UTF-8, whatever the page is.** On a Windows-1252 page, `set attribute c to "Vidéo"` leaves two encodings, and a `change` from `"café"` misses. In Shift-JIS, an addition to `[tab title=ゾーン]a[/tab]` lands in the middle of a letter. UTF-16 without a byte-order mark is copied with its tags unseen.
4. **Any equals sign makes a phrase a widget,** as in `[video of the proof that E = mc2]`, which is renamed without `may have unnamed values`.
5. **Samples in `[code]`, `[sourcecode]`, `<tt>` and `<xmp>` are rewritten.**
6. **Under `may be a bare word`, some subscripts and links are rewritten:** `<input name="items[0][video]">`, and Markdown's `[video][1]`. `items[video]` is left alone.
7. **Two separate samples can make one escape.** In `Open with <code>[[tab]</code>. [video id=1] Close with <code>[/tab]]</code>.`, the video is neither rewritten nor listed.
8. **An invisible character can hide a tag from both lists,** such as U+FEFF or U+200E straight after its name. U+200B there is reported.
9. **A rules file whose lines end in a lone carriage return has no rules,** if it begins with a comment.
10. **inventory.csv adds apostrophes to guard against formulas,** and README.md doesn't say so. `[map center="51.5,-0.12"]` is listed with `51.5,'-0.12`, and the page -old.html as `'-old.html`.
