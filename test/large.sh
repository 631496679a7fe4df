#!/bin/sh
# Runs a large site, and pages that would hang a quadratic reader or overflow a recursive one.
set -eu

repeat() {
  awk -v text="$1" 'BEGIN { for (i = 0; i < 100000; i++) printf "%s", text }'
}

printf '[a]\nrename to b\ngroup in c\n[u]\nunwrap\n[w]\nrename to z\nmay be a bare word\n' > rules
mkdir site expected

repeat '[a x=1]t[/a]' > site/flat.html
{ printf '[c]'; repeat '[b x=1]t[/b]'; printf '[/c]'; } > expected/flat.html
{ repeat '[a x=1]'; repeat '[/a]'; } > site/deep.html
{ repeat '[c][b x=1]'; repeat '[/b][/c]'; } > expected/deep.html

{ repeat '[a x=1]'; repeat '[u]'; repeat '[/a]'; repeat '[/u]'; } > site/overlapping.html
repeat '[[a x="' > site/unfinished.html
repeat 'the [a] ' > site/words.html
{ printf x; repeat '[w]'; } > site/subscripts.html
repeat '[a x=1]t[/ A]' > site/misspelled.html
{ printf '[ '; repeat '[u]t[/u] '; printf ']'; } > site/bracketed.html

# No run of backticks here has a partner, apart from those around the samples.
awk 'BEGIN { run = "`"; for (i = 0; i < 4000; i++) { run = run "`"; print "a" run } }' > site/runs.md
repeat '`[a /]` ' >> site/runs.md
cp site/overlapping.html site/unfinished.html site/words.html site/runs.md expected
cp site/misspelled.html site/bracketed.html site/subscripts.html expected

for number in $(seq 2000); do
  echo "[u]Page $number[/u]" > "site/$number.html"
  echo "Page $number" > "expected/$number.html"
done

code=0
"$PROGRAM" site --rules rules --out new > printed || code=$?
test "$code" = 1
diff -qr expected new/pages
test "$(grep -c 'left alone' new/inventory.csv)" = 800000

# Each of these tags gains quotes, and is far from the nearest angle bracket.
printf '[v]\nname values id\nchange attribute id from "1" to "a b"\nset attribute y to "2"\n' > rules
mkdir values expected-values
repeat '[v 1 /]' > values/flat.html
repeat '[v id="a b" y="2" /]' > expected-values/flat.html
{ printf '[v'; repeat ' id=1'; printf ' /]'; } > values/wide.html
{ printf '[v'; repeat ' id="a b"'; printf ' y="2" /]'; } > expected-values/wide.html
{ printf '<a '; repeat '[v 1 /]'; } > values/inside.html
cp values/inside.html expected-values

code=0
"$PROGRAM" values --rules rules --changes --out new-values > printed || code=$?
test "$code" = 1
diff -qr expected-values new-values/pages
test "$(grep -c ' -> ' printed)" = 100001
test "$(grep -c 'quotes inside an HTML tag' printed)" = 100000

# Only the innermost text can move here, and the others mustn't each be read to its end.
printf '[m]\nmove text to attribute t\n' > rules
mkdir texts expected-texts
repeat '[m] a [/m]' > texts/flat.html
repeat '[m t="a" /]' > expected-texts/flat.html
{ repeat '[m]'; printf '[m]a[/m]'; repeat '[/m]'; } > texts/deep.html
{ repeat '[m]'; printf '[m t="a" /]'; repeat '[/m]'; } > expected-texts/deep.html
{ printf '[m]'; repeat '(sic)'; printf '[/m]'; } > texts/long.md
{ printf '[m t="'; repeat '(sic)'; printf '" /]'; } > expected-texts/long.md
{ printf '[m]'; repeat '[sic]'; printf '[/m]'; } > texts/brackets.md
cp texts/brackets.md expected-texts

code=0
"$PROGRAM" texts --rules rules --changes --out new-texts > printed || code=$?
test "$code" = 1
diff -qr expected-texts new-texts/pages
test "$(grep -c ' -> ' printed)" = 100002
test "$(grep -c 'lose the text' printed)" = 100001
