// Why it isn't safe to rewrite a shortcode, apart from what its rule would lose.

pub table Doubt         | message: Str {
  // The page alone shows these, whatever the rules are. See shortcodes.stet.
  sample                | "it's in an HTML comment or in code"
  unreadable            | "its attributes can't be read"
  never_opened          | "it closes a tag that wasn't opened"
  ambiguous             | "it's unclear which tag a closing tag belongs to"
  overlapping           | "it overlaps another shortcode"

  // These are for a tag that has no closing tag. See survey.stet, and prose.stet for link labels.
  never_closed          | "it's never closed, though this tag usually encloses text"
  may_be_prose          | "it may be prose"
  prose_or_never_closed | "it's either prose or never closed"

  // Applying the rule could harm what's around the shortcode. See verdicts.stet.
  name_clash            | "a closing tag that its rule writes could pair with another tag on the page"
  beside_bracket        | "its rule could make a bracket beside it part of a tag or an escape"
  quotes_in_html        | "its rule would put quotes inside an HTML tag"
}
