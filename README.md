# Website Shortcode Migrator

Rewrites old shortcodes, such as `[notice type="warning"]…[/notice]`, in a folder of web pages. It follows the rules that you declare, leaves every other byte as it was, and lists what remains.

Build it with `stet build -o tmp/shortcodes`, and try the example:

    tmp/shortcodes example/pages                                          # what does the site use?
    tmp/shortcodes example/pages --rules example/rules.txt                # what would the rules do?
    tmp/shortcodes example/pages --rules example/rules.txt --out tmp/new  # do it

It prints a count of each tag, and a line for each one that it left alone:

    admissions.html:3:1: left [notice] alone: its rule would lose color="red"

The `--out` folder has to be new or empty, and outside the pages. It gets:
- `pages/`: every page, whether or not it changed. Pages end in .html, .htm, .md or .txt, or else in each `--extension` that you give. Other files aren't copied.
- `inventory.csv`: each shortcode that wasn't rewritten, its place in the original page, and why.
- `prose.csv`: each bracketed word that has no rule and was taken for prose, such as `[sic]`. Look here for widgets that need a rule.

The exit code is 0 if all went well, 1 if it finished but left a tag alone or skipped a file, 2 for bad input, and 3 if it couldn't write.

## Rules

A rule is a heading with the old tag's name, and an instruction on each line below it. `#` begins a comment.

    [tab]
    rename to panel
    rename attribute title to label
    group in tabs

| Instruction | What it does |
|-|-|
| `rename to NAME` | Renames the tag. |
| `rename attribute OLD to NEW` | Renames an attribute. The others are kept. |
| `unwrap` | Removes the tags, and keeps what they enclose. |
| `group in NAME` | Puts neighbors that only whitespace separates in `[NAME]…[/NAME]`, unless they're already directly in one. Several rules can share a container. |
| `group 2 or more in NAME` | The same, for runs of at least that many. |
| `allow attributes A B`, `allow no attributes` | Says which attributes the new tag understands, by their new names. |
| `allow no text` | Says that the new tag stands alone. An empty pair becomes `[NAME /]`. |
| `may stand alone` | Says that the tag needn't be closed, even if the site usually closes it. |
| `may have unnamed values` | Says that a tag like `[video intro.mp4]` isn't prose. |
| `may be a bare word` | Says that a tag like `[toc]` isn't prose. |

A tag is left alone and reported if its rule would lose an attribute (by unwrapping it, not allowing it or giving another its name) or enclosed text. So is one that's damaged, overlaps another, is in code or a comment, or may be prose. NOTES.md has the details.

A *bare word* is a tag with no attribute or value, no slash and no closing tag. It looks just like prose, so if its name has a rule, it's left alone and reported. For a real widget such as `[toc]`, add `may be a bare word`. That can go with any other instruction, and no other implies it. If the rule unwraps, or the site ever closes that tag, it needs `may stand alone` as well.

**Under `may be a bare word`, the same word in a sentence is rewritten too,** with no warning, as in `See the [toc] above`.

## What's proved, and what's tested

Proved for every page and rule, given the tags that were read from the page:
- Only the tags of rewritten shortcodes are replaced, and text is only inserted at a group's two ends. Every other byte is kept, in order.
- A rewritten tag keeps every attribute's value, and attributes with different names still have different names. A tag with attributes is never unwrapped. Unless it's unwrapped, a tag that enclosed text keeps its closing tag.
- The check for losses refuses a tag only if its rule would lose something.
- Nothing but whitespace separates the members of a group.
- Unless its rule says `may be a bare word`, a bare word is never renamed, removed or made a member of a group. If it has a rule, it's added to the inventory as left alone, with a reason.
- Without `--out`, no file is changed.

Checked on every run: a page's edits don't overlap, and nothing is written but the `--out` folder, which is built in a temporary folder beside it.

Only tested: reading, pairing and writing out tags, telling other tags from prose, reading the rules, giving tags their new names, rewriting the bare words that a rule allows, finding every group, which reason is given, the rest of the inventory, writing the CSV files, printing the warnings, the exit code, and that the output is whole or absent after a crash. The tests include a model, generated tangled pages, simulated disk failures and pages of 100,000 shortcodes.
