# Notes

## Open questions about the spec
- **Whose shortcodes?** The spec names no system. The syntax here is WordPress's.
- **May a rule drop an attribute on purpose?** The spec makes no exception, so no rule can.
- **Is a tag with no neighbor put in a container?** Yes, since a lone tab still needs its tab set. A rule can ask for a larger group.
- **What "remains"?** The inventory lists the shortcodes that weren't rewritten, and not the new ones.

## Rules that must always hold
1. Nothing on my page changes outside the tags that were rewritten, not even one byte.
2. Brackets in my prose aren't taken for a widget. If the command can't tell, it leaves them and says so.
3. No attribute and no enclosed text is lost. A tag whose rule would lose one is left as it was, and reported.
4. Neighbors are grouped only when nothing but whitespace separates them.
5. Every shortcode that wasn't rewritten is in the inventory.
6. My original pages are never written to, and I get the whole output or none of it.
