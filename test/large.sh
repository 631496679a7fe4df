#!/bin/sh
# Runs a large site, and pages that would hang a quadratic reader or overflow a recursive one.
set -eu

repeat() {
  awk -v text="$1" 'BEGIN { for (i = 0; i < 100000; i++) printf "%s", text }'
}

printf '[a]\nrename to b\ngroup in c\n[u]\nunwrap\n' > rules
mkdir site expected

repeat '[a x=1]t[/a]' > site/flat.html
{ printf '[c]'; repeat '[b x=1]t[/b]'; printf '[/c]'; } > expected/flat.html
{ repeat '[a x=1]'; repeat '[/a]'; } > site/deep.html
{ repeat '[c][b x=1]'; repeat '[/b][/c]'; } > expected/deep.html

{ repeat '[a x=1]'; repeat '[u]'; repeat '[/a]'; repeat '[/u]'; } > site/overlapping.html
repeat '[[a x="' > site/unfinished.html
repeat 'the [a] ' > site/words.html
repeat '[a x=1]t[/ A]' > site/misspelled.html
{ printf '[ '; repeat '[u]t[/u] '; printf ']'; } > site/bracketed.html

# No run of backticks here has a partner, apart from those around the samples.
awk 'BEGIN { run = "`"; for (i = 0; i < 4000; i++) { run = run "`"; print "a" run } }' > site/runs.md
repeat '`[a /]` ' >> site/runs.md
cp site/overlapping.html site/unfinished.html site/words.html site/runs.md expected
cp site/misspelled.html site/bracketed.html expected

for number in $(seq 2000); do
  echo "[u]Page $number[/u]" > "site/$number.html"
  echo "Page $number" > "expected/$number.html"
done

code=0
"$PROGRAM" site --rules rules --out new > printed || code=$?
test "$code" = 1
diff -qr expected new/pages
test "$(grep -c 'left alone' new/inventory.csv)" = 700000
