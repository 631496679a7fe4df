# Website Shortcode Migrator

This command helps a web team retire old *shortcodes*, the bracketed tags such as `[notice type="warning"]…[/notice]` that stand for widgets in a page. You give it a folder of pages and a file of rules. It writes a revised copy of the pages, in which every byte outside the rewritten shortcodes is as it was, and lists the shortcodes that remain. Your own pages are never changed.

If a rule would lose something, or a tag may not be a widget at all, the command leaves that tag alone and prints one of the [warnings](#warnings) below. Before you publish the result, read about the [changes that come with no warning](#changes-that-come-with-no-warning).

## An example

The folder example/pages has two pages. This one is admissions.html:

```
[center]<h1>Admissions</h1>[/center]
[notice type="warning"]Apply by 1 March [noon, local time].[/notice]
[notice type="info" color="red"]Fees have changed.[1][/notice]
[tab title="Home"]...[/tab]
[tab title="Overseas"]...[/tab]
<p>Press [tab] to move between fields.</p>
```

The rules are in example/rules.txt:

```
[notice]
rename to callout
rename attribute type to tone
allow attributes tone title

[tab]
rename to panel
group in tabs

[staff]
rename to person
allow no text
group 2 or more in people

[center]
unwrap
```

Build the command and run it, from the top of this project:

```sh
stet build -o tmp/shortcodes
tmp/shortcodes example/pages --rules example/rules.txt --changes --out tmp/new
```

It prints each change, then a warning for each tag that it left alone, and then a count of each tag:

```
admissions.html:1:1: [center] -> (unwrapped)
admissions.html:2:1: [notice type="warning"] -> [callout tone="warning"]
admissions.html:4:1: [tab title="Home"] -> [panel title="Home"] in [tabs]
admissions.html:5:1: [tab title="Overseas"] -> [panel title="Overseas"] in [tabs]
history/people.html:1:1: [staff id="okafor"] -> [person id="okafor"] in [people]
history/people.html:2:1: [staff id="lindqvist"] -> [person id="lindqvist"] in [people]

admissions.html:3:1: left [notice] alone: its rule would lose color="red"
admissions.html:6:10: left [tab] alone: it's either prose or never closed
history/people.html:4:1: left [staff] alone: its rule would lose the text that it encloses

tag     enclosing  alone  rewritten  remaining
center          1      0          1          0
map             0      1          0          1
notice          2      0          1          1
staff           1      2          2          1
tab             2      1          2          1

Read 2 pages, and passed over 0 other files.
```

It exits with 1, because it left some tags alone. The revised page is tmp/new/pages/admissions.html:

```
<h1>Admissions</h1>
[callout tone="warning"]Apply by 1 March [noon, local time].[/callout]
[notice type="info" color="red"]Fees have changed.[1][/notice]
[tabs][panel title="Home"]...[/panel]
[panel title="Overseas"]...[/panel][/tabs]
<p>Press [tab] to move between fields.</p>
```

To run it again, remove tmp/new first.

## Running it

    shortcodes PAGES [--rules FILE] [--changes] [--out FOLDER] [--extension EXT]...

| Option | What it does |
|-|-|
| `--rules FILE` | Applies these rules. Without it, the command just counts the shortcodes that the site uses. |
| `--changes` | Prints each rewritten shortcode's place, its old opening tag, its new one or `(unwrapped)`, and any new group that it joins, for you to approve. |
| `--out FOLDER` | Writes the result to this folder, which has to be new or empty, and outside PAGES. Without it, nothing is written. |
| `--extension EXT` | Says what pages' names end in, in place of .html, .htm, .md and .txt. You can give several. A page that ends in .md or .markdown, in any case, is read as Markdown. |

The `--out` folder gets three things:
- `pages/` has every page, whether or not it changed. Other files aren't copied.
- `inventory.csv` lists each shortcode that wasn't rewritten, its place in the original page, and why.
- `prose.csv` lists each bracketed word that has no rule and was taken for prose, such as `[sic]`. Look here for widgets that need a rule.

The copy of a private page or folder is private, and that includes `pages/` itself. Only their owner can read the two CSV files.

The exit code is 0 if all went well, 1 if the command finished but left a tag alone or skipped a file, 2 for bad input, and 3 if it couldn't write.

## Rules

A rule is a heading with the old tag's name, and an instruction on each line below it. `#` begins a comment, unless it's in a value.

| Instruction | What it does |
|-|-|
| `rename to NAME` | Renames the tag. |
| `rename attribute OLD to NEW` | Renames an attribute. The others are kept. |
| `name values A B` | Gives the unnamed values those names, in order, so `[youtube x7]` can become `[video id=x7]`. Further values stay unnamed. |
| `change attribute NAME from "OLD" to "NEW"` | Replaces that value, and keeps any other. A value changes once at most, so two lines can swap values. |
| `set attribute NAME to "VALUE"` | Adds `NAME="VALUE"` to a tag that lacks NAME. A tag with another value is left alone. |
| `default attribute NAME to "VALUE"` | The same, but a tag with another value keeps it, and is still rewritten. |
| `move text to attribute NAME` | Makes the enclosed text an attribute, so `[button]Apply[/button]` becomes `[button label="Apply" /]`. It implies `allow no text`. |
| `unwrap` | Removes the tags, and keeps what they enclose. |
| `group in NAME` | Puts neighbors that only whitespace separates in `[NAME]…[/NAME]`, unless they're already directly in one. Several rules can share a container. |
| `group 2 or more in NAME` | The same, for runs of at least that many. |
| `allow attributes A B`, `allow no attributes` | Says which attributes the new tag understands, by their new names. |
| `allow values NAME "A" "B"` | Says which values of NAME the new tag understands. A tag without NAME is fine. |
| `allow no text` | Says that the new tag stands alone. An empty pair becomes `[NAME /]`. |
| `may stand alone` | Says that the tag needn't be closed, even if the site usually closes it. |
| `may have unnamed values` | Says that a tag like `[video intro.mp4]` isn't prose. |
| `may be a bare word` | Says that a tag like `[toc]` isn't prose. |

Wherever the lines stand, attributes are renamed first. Then values are named and changed, text is moved, and values are added and checked against `allow values`, in that order. So NAME is an attribute's new name, in any case. Moved text goes after the last attribute, and then the additions, in the rule's order.

A value in a rule is always in double quotes, with no escapes, and can't hold `"`, `[` or `]`. It matches a page's value byte for byte, apart from its quotes.

Moved text keeps its bytes, without the whitespace at its two ends, and is written in double quotes. A tag that stands alone or encloses only whitespace has none to move, and only then does a `default` for NAME apply.

### Widgets that look like prose

A *bare word* is a tag with no attribute or value, no slash and no closing tag. It looks just like prose, so it's left alone. For a real widget such as `[toc]`, add `may be a bare word`. That can go with any other instruction, and no other implies it.

A *phrase* is a tag with no closing tag whose first value is unnamed, such as `[video of the n=30 trial]`. It's left alone too, unless its rule says `may have unnamed values`. A tag with a closing slash is no phrase, unless that slash ends an address, as in `[video at https://uni.example/talks/]`.

### Rules that are refused

The command names the line and exits with 2 if a rule does any of these things:
- It unwraps, and also moves text or has an instruction about values.
- It writes a value that its own `allow` lines forbid, or writes a name that they forbid by `name values`, `set`, `default` or `move text`.
- It moves text to an attribute for which it has a `set`, a `change` or `allow values`.
- It repeats itself. A rule can have one `move text`, and one `name values` with no name twice. For each NAME, it can have one `set` or `default`, one `allow values`, and one `change` from each value.

## Warnings

Each tag that has a rule and is left alone gets a line with its page, line and column, and one of these reasons.

| Reason | What it means |
|-|-|
| its rule would lose `color="red"` | The rule unwraps the tag, doesn't allow that attribute or its value, or sets another value. |
| its rule would give two attributes the name NAME, and lose one | A renamed attribute, a newly named value or moved text would take the name of another attribute. |
| its rule would lose the text that it encloses | The rule says `allow no text`, or it moves text that can't be a value. Such text holds a double quote, a `[` or a `]`, or a fenced block in Markdown. |
| it may be prose | The tag is [a bare word or a phrase](#widgets-that-look-like-prose), and its rule doesn't allow that. Even where it does, a word or a phrase is left alone if it reads as a subscript or a link, as in `items[map]`, `[map](/campus)` and `[map]:`, or is a link's label. In Markdown, so is any tag with no closing tag or closing slash that has `(` straight after it, as in `[video n=30](/t.mp4)`. |
| it's either prose or never closed | The tag is a bare word or a phrase, and its rule unwraps it or the site closes that tag somewhere. If it's a widget, its rule needs `may stand alone`, as well as `may be a bare word` or `may have unnamed values`. |
| it's never closed, though this tag usually encloses text | The tag has no closing tag, and the site has at least as many pairs of its name as unclosed tags with named attributes, leaving samples out of the count. Close it, or add `may stand alone`. |
| it's in an HTML comment or in code | One of its tags is a *sample*, which the page only shows. It's in a comment, or in a code, kbd, pre, samp, script, style or textarea element. In Markdown, backtick spans and fenced blocks count too, even in lists and quotes, but blocks that are only indented don't. There, a backslash straight before either bracket also makes a sample, as in `\[video id=7\]`. |
| its attributes can't be read | The tag is *damaged*, perhaps by an unfinished quote, by curly quotes or a no-break space from a word processor, or by a `<br>` after its name. |
| it closes a tag that wasn't opened | This closing tag has no opening tag. |
| it's unclear which tag a closing tag belongs to | A closing tag may have gone to a look-alike, as in `[tab id=1]Press [tab] now[/tab]`. Or the pairing depends on a sample, on the last slash in `[link url=/fees/]`, or on a slip such as `[/Staff]` or `[/ staff]`. |
| it overlaps another shortcode | Two pairs of tags cross, as in `[a][b][/a][/b]`. |
| a closing tag that its rule writes could pair with another tag on the page | An unpaired tag before or inside this one has its new name, or its container's. For example, `[notice]See the [callout] below.[/notice]` can't be renamed to callout. |
| its rule could make a bracket beside it part of a tag or an escape | Unwrapping the `[u]` in `[map [u]new[/u] id=1]` would make a new tag. Grouping a tag that comes straight after `[` could make an *escape*, which is a shortcode in doubled brackets. |
| its rule would put quotes inside an HTML tag | The tag would gain double quotes where they could end an HTML attribute, as in `<a href="[link id=5]">`. |

A line that says `skipped` names a link, a special file or a page with a UTF-16 byte-order mark. That file is neither migrated nor copied.

## Limits

### Changes that come with no warning

In each of these cases, a page can change in a way that you didn't mean, and the command can still exit with 0. So read what `--changes` prints before you publish.

Prose can be taken for a widget:
- **Under `may be a bare word`, the same word in a sentence is rewritten too,** as in `See the [toc] above`. So are the subscript `x["a"][video]` and the link `[video][1]`.
- Prose whose first value is named, such as `[video n=30]`, is rewritten unless it's in Markdown and `(` follows. That goes for a link's label too.
- The Markdown link `[video url=/talks/](/t)` has a closing slash, and is rewritten.
- Prose that gets a closing tag is no phrase. In `[video id=1]See [video of n=30] here[/video]`, the second tag is rewritten, though `[video of the trial]` there is left alone.
- A phrase with a named attribute counts towards whether other tags stand alone. So `[tab of the n=30 trial]` can tip the count, and an unclosed `[tab title=a]` is then rewritten.
- A misspelled opening tag casts no doubt on a word inside it. In `[Tab title=a]Press [tab] now[/tab]`, the word gets the closing tag, and is rewritten with no warning.

A sample can be rewritten:
- Samples in `[code]`, `[sourcecode]`, `<tt>` and `<xmp>` aren't protected.
- A fenced block doesn't end with its list or quote. With no closing fence, it runs to the page's end, or to a later block's opening fence, whose sample is then rewritten.
- A stray backtick in a heading or a list item can pair with one on the next line, and leave a sample there to be rewritten.

Tags can pair or nest in a way that you didn't mean:
- A closing tag goes to the nearest open tag of its name, unlike in WordPress, which chooses the first. In `[staff id=1] [staff id=2]Dean[/staff]`, the first stands alone.
- Two rules with the same new name can nest a tag in one of its own name, which WordPress pairs differently.
- A closing tag such as `[\staff]`, `[ /staff]` or `[/staff id=1]` is text. It stays, unreported, when its opening tag is rewritten.
- A tag can get a second container if its own has a slip of case, ends in an address's slash, or has a commented-out closing tag before that tag.
- Only the nearest brackets keep a shortcode from being unwrapped, so `[map x="[1]" [u]new[/u] id=1]` still becomes a tag.

A value can come out wrong, or disturb what's around it:
- The slash in `[link url=/fees/]` closes the tag, and is no part of the value. An addition goes before it, as in `[link url=/fees lang="en"/]`, and the tag isn't left alone for that.
- A tag counts as inside an HTML tag just if the nearest angle bracket before it is a `<` followed by a letter. So the one in `<a title="a > b" href="[link id=5]">` can still gain double quotes. One in Markdown's front matter or a link's title can gain them too.
- New apostrophes aren't looked for, and nothing in a rule's value is escaped for HTML or Markdown.
- A `<br />` after an unquoted value is read as values, so `change attribute` misses that value, and `name values` can write `<br q=/>`.
- Rules are UTF-8, whatever the page is, so an accented value is written and matched as UTF-8. In Shift-JIS, an addition can split a letter.
- A shortcode inside a damaged tag's quotes is still rewritten, and the change can even finish that tag. In `[b x='see [a t="it's"] here']`, the apostrophe damages `[b`, so `[a …]` is seen as a tag. A rule that changes `it's` to `its` is applied, and on the revised page the new tag is part of x's value.

Moving text can take too much:
- Text moves with any HTML and line breaks that it has, even a `</strong>` or a quote's `>` marks that belong to the page. If a word in prose gets a stray closing tag, all the text between them can move.
- In Markdown, a blank line at either end of moved text leaves the page too. That joins two paragraphs, so a stray backtick in one can then pair with a backtick in the other.

### Tags that aren't seen

These are neither rewritten nor listed, and get no warning.
- A tag inside an attribute's value, as in `[tab title="[icon name=x] Fees"]`, is part of the value.
- A name has only letters, digits, `_` and `-`. Names with other characters, such as `[wp:map]`, aren't seen.
- `[[tab]]` and all of `[[tab]…[/tab]]` are escapes, and so are text. That hides any tags between the two samples `[[tab]` and `[/tab]]`, which make one escape.
- A tag isn't seen if an invisible character such as U+FEFF follows its name.
- `\[toc\]` and `\[/note\]` are plain text.
- No tags are seen in UTF-16 that has no byte-order mark.

### Widgets that are left alone when they needn't be

Each of these gets a warning if it has a rule.
- A widget such as `[video x7 size=big]` or `[video intro.mp4/]` is a phrase.
- In Markdown, the widget in `[video id=2](new)` is taken for a link.
- The widget in `text[b][video]` is taken for a subscript, even under `may be a bare word`.
- Backslashes aren't counted, so in Markdown `\\[video id=1]` and `[video dir=C:\]` are samples.
- Text that resembles a code element, as in `<img alt="The <style> tag">`, is taken for one, which may run to the page's end.
- A tag after `x<y` in prose counts as inside an HTML tag, and can't gain double quotes.

### Rules files

- `change attribute` is accepted even if `allow attributes` leaves its attribute out. It then never applies, as each tag that has the attribute is left alone and reported.
- The new name in `rename attribute` isn't checked either. So `rename attribute a to b` is accepted with `allow attributes a`, and each tag that has `a` is left alone.
- A lone carriage return doesn't end a line of rules.

### Files and reports

- Privacy goes by the permission bits of the pages' folder and what's in it. The folders above it aren't looked at, and groups and access lists aren't copied, so what a page's group may read, the copy's group may.
- Files that end in .markdown are only pages with `--extension markdown`.
- `--out` needs the folder's name, and refuses `.`.
- With no rules, one `[/tmp]`, `[see n=30]` or `[see https://uni.example/]` puts each use of that name in the inventory. A widget is still in prose.csv if each use has a tag in code, no closing tag outside it, and no named attribute that can be read.
- A lone carriage return doesn't count in a line number, and a byte-order mark counts as a column.
- `--changes` shows `�` for a line break, or a letter that isn't UTF-8. The CSV files add apostrophes so that a spreadsheet runs no formula, as in `51.5,'-0.12`. The pages get the right bytes.

## What's proved, and what's tested

The proofs begin with the rules as they were read and the tags that were found, and end before the files are written. They limit what may happen to a tag, but don't show that every tag which should be rewritten is. Nor do they rule out a crash or a run that never ends.

Within those bounds, this is proved for every page and rule:
- **The revised page.** It differs from the original in just three ways: rewritten shortcodes have their tags replaced or removed, each group has its container's tags at its two ends, and text that moved has left its old place, with the whitespace at its ends. Every other byte is kept, in order.
- **Tags.** Reading a tag and writing it out gives back its exact bytes. A closing tag only goes with an earlier tag of its name. Pairing loses no tag, and uses none twice.
- **Rewriting.** A tag and its attributes are renamed just as the rule says. A tag is only unwrapped if its rule says so and it has no attributes. Any other tag that encloses text keeps its closing tag, unless the text moves. Only a tag that ends up standing alone can gain a slash.
- **Attributes.** They keep their order and the spaces between them. A value keeps its bytes, unless the rule changes it to another. `set` and `default` add just the attributes that the tag lacks, in the rule's order. Two attributes never come to share a name, unless the rule repeats one in `name values`, or among its `set` and `default` lines. Refusing such a rule is only tested.
- **Moved text.** Text moves only if its tag's rule says so. It becomes the value of the attribute that the rule names, in double quotes, byte for byte but for the whitespace at its ends. That attribute comes after the old ones and before any additions, and no other has its name. Text never moves if it has a double quote, a `[` or a `]`, or in Markdown if a fence was found in it. Finding fences is only tested.
- **What's left alone.** A tag is never rewritten or grouped if it has no rule, is damaged, closes nothing, overlaps another, or is in the code or comments that were found. In Markdown, nor is one that was found to have a backslash before a bracket. But a shortcode inside a damaged tag's quotes can still be rewritten. A tag that's inside an HTML tag, as Limits defines that, never gains double quotes. Counting its quotes is only tested.
- **Losses.** A tag is never rewritten if its rule would lose an attribute or enclosed text, and a loss is never reported where there would be none. Losses include a value that isn't allowed, a value that `set` would overwrite, and text that can't move.
- **Prose.** A bare word is never rewritten or grouped unless its rule says `may be a bare word`. Nor is a phrase without `may have unnamed values`, even if it has an equals sign or ends in an address's slash. In Markdown, a tag with no closing slash never is if `(` comes straight after it. None of that holds for prose that gets paired with a later closing tag. Recognizing an address is only tested.
- **What's taken for prose.** A name is never taken for prose if it has a rule, if an undamaged tag gives it a named attribute, even in code or a comment, or if it has a closing slash or a closing tag outside those, even a stray one. Seeing a named attribute in a damaged tag is only tested.
- **Groups.** Nothing but whitespace separates the members. Each member's rule names that container, and the group is large enough for one of those rules.
- **The inventory.** Each tag that wasn't rewritten or taken for prose is added once, with its page and its status, and is still there at the end of the run. If it has a rule, but is in doubt or would lose something, it's marked as left alone, with a reason. That includes bare words, phrases and samples.
- **Changes.** A page's list of changes has each rewritten shortcode once, in order, and nothing else. Each entry has the old opening tag, and the new one as it's spelled on the revised page. It's only tested that `--changes` prints these lists, and names the right container.
- **Warnings.** A run that finishes prints a line for each tag that it left alone, with the place, name and reason that the inventory has. It exits with 0 if it left none alone and skipped no file, and otherwise with 1.
- **Files.** Without `--out`, no file is changed. With it, nothing is saved until that folder has been found to be outside the pages.

Every run checks that nothing is written but the `--out` folder, which is built in a temporary folder beside it.

These things are only tested:
- Reading the rules, and finding, reading and surveying the pages.
- Finding every tag, doubled bracket, backslash before a bracket, comment, code element, backtick span and fenced block, deciding that a tag is damaged, splitting a tag into its attributes, and choosing which tag of its name a closing tag goes to.
- That a rewritten tag reads back with the names and values that its rule gave it, taking the quotes off a page's value to match it, and the quotes and spacing that a changed value gets.
- That a word in prose or a sample in code doesn't take a real tag's closing tag.
- That a tag is left alone if a slip of case or spacing decides its closing tag.
- The other doubts, such as a tag that's never closed, a subscript or a link's label.
- That the tags which should be rewritten are.
- That the revised page's brackets pair up as they should, which takes in adding slashes, holding back a tag that could clash or is between brackets, and the order of two containers that touch.
- Finding every group, and each just once.
- Line and column numbers, which reason is given, the inventory's other columns, and the table of counts.
- Writing the revised pages and the CSV files, keeping them private, exit codes 2 and 3, and that the output is whole or absent after a crash.

The tests include models of pages and of rules about values and moved text, generated tangled pages, real tags among look-alikes, Markdown pages beside their twins in HTML, generated permissions, simulated disk failures and pages of 100,000 shortcodes.

## Working on the code

Check a change with `stet prove --thorough` and `stet test --thorough --scripts`. NOTES.md has the rules that must always hold, and the finer rules that this page leaves out.

A page goes through these modules in src/, in order:
1. `shortcodes` finds its tags and pairs them, and has `samples`, `prose`, `ambiguity` and `nesting` cast their doubts.
2. `survey` learns from the whole site which names are shortcodes, and which of those stand alone.
3. `verdicts` decides what happens to each shortcode, and `revision` applies its rule.
4. `migration` adds the groups and builds the revised page.
5. `inventory` lists what remains, and `output` writes the folder.

Most tests are beside their modules. Those that run the whole command are in src/main.tests and, by topic, in src/scenes/. The scripts in test/ run the built program.
