[notice]
rename to callout
rename attribute type to tone
allow attributes tone title

[tab]
rename to panel
group in tabs

[staff]
rename to person
allow no text
group 2 or more in people

[center]
unwrap
