#!/bin/sh
# Tests the output and exit codes of the built program, $PROGRAM. It runs in an empty folder.
set -eu

# Runs the program, saves what it prints in the file printed, and checks its exit code.
expect_exit() {
  expected_code=$1
  shift
  code=0
  "$PROGRAM" "$@" > printed 2>&1 || code=$?
  if [ "$code" != "$expected_code" ]; then
    echo "$*: expected exit code $expected_code, but got $code: $(cat printed)"
    exit 1
  fi
}

expect_text() {
  grep -qF -- "$2" "$1" || { echo "expected '$2' in $1, but got: $(cat "$1")"; exit 1; }
}

expect_mode() {
  ls -ld "$1" | grep -q "^$2" || { echo "expected $2, but got: $(ls -ld "$1")"; exit 1; }
}

umask 022
mkdir site
printf '[notice]\nrename to callout\n' > rules
printf 'caf\351 [sic]\r\n[notice]\000\377[/notice]' > site/latin1.html
expect_exit 0 site --rules rules
expect_text printed 'Read 1 page'

# Odd bytes and odd names survive, and a private page stays private.
odd_name=$(printf 'caf\351\n\\ :.html')
cp site/latin1.html "site/$odd_name"
chmod 600 site/latin1.html
printf 'caf\351 [sic]\r\n[callout]\000\377[/callout]' > expected
expect_exit 0 site --rules rules --out new
cmp expected new/pages/latin1.html
cmp expected "new/pages/$odd_name"
ls -l new/pages/latin1.html | grep -q '^-rw-------'

ln -s site alias
expect_exit 2 site --out alias/new

# A private folder stays private, even if it's named by a link, and the lists always are.
mkdir -p staff/open/closed
echo '[salary id=1] [sic]' > staff/open/closed/pay.html
chmod 700 staff staff/open/closed
ln -s staff staff-alias
for pages in staff staff-alias; do
  expect_exit 0 "$pages" --out "$pages-copy"
  expect_mode "$pages-copy/pages" drwx------
  expect_mode "$pages-copy/pages/open" drwxr-xr-x
  expect_mode "$pages-copy/pages/open/closed" drwx------
  expect_mode "$pages-copy/inventory.csv" -rw-------
  expect_mode "$pages-copy/prose.csv" -rw-------
done

# A link isn't followed, and a pipe isn't waited for.
ln -s ../rules site/link.html
mkfifo site/pipe.html
expect_exit 1 site --rules rules
expect_text printed 'link.html: skipped'
expect_text printed 'pipe.html: skipped'
rm site/link.html site/pipe.html

expect_exit 0 --help
expect_text printed usage
