#!/bin/sh
# Tries --rescan with real links, pipes and odd names.
set -eu
. "$(dirname "$0")/helpers.sh"

expect_refusal() {
  reason=$1
  shift
  expect_exit 2 "$@"
  [ ! -s out ] && grep -qF "$reason" err || { echo "$*: printed $(cat out err)"; exit 1; }
}

printf 'CKS1\001\000\001\000\000' > dark.scan
echo 'signature 0 0 100 100 5' > layout

# A batch that's still to be made is known by any name.
mkdir folder
ln -s . here
ln -s batch link
ln -s ../link folder/link
for name in "$PWD/batch" folder/../batch here/batch link folder/link; do
  expect_refusal "it's the batch" scan dark.scan --save batch --rescan "$name"
  expect_refusal "it's the batch" scan dark.scan --save "$name" --rescan batch
  [ ! -e batch ]
done

# So are a batch, a layout and a scan that are there.
expect_exit 1 scan dark.scan --save batch
for file in batch layout dark.scan; do
  cp "$file" kept
  ln -s "$file" soft
  ln "$file" hard
  for name in soft hard; do
    expect_refusal "\"$name\": it's " review batch --layout layout --rescan "$name"
    cmp "$file" kept
  done
  rm soft hard
done

# A whole scan is spared even if it reads as lines of text. This one is all line feeds.
{ printf CKS1; head -c $((4 + 2570 * 2570)) /dev/zero | tr '\000' '\n'; } > lines.scan
expect_refusal "it's a scan" review batch --rescan lines.scan

expect_refusal "it's a folder" review batch --rescan folder
mkfifo pipe
expect_refusal "it's a pipe" review batch --rescan pipe

# The layout may still come from a pipe.
cat layout | expect_exit 1 review batch --layout /dev/fd/3 --rescan list 3<&0
echo dark.scan | cmp - list

# Each name is on one line, as the report shows it.
expect_exit 2 scan "$(printf 'two\nlines')" "$(printf 'bad\377 byte')" --rescan list
sed -n 's/: rejected: .*//p' out | cmp - list
[ "$(wc -l < list)" = 2 ]

# A file that isn't plain text is refused, even if it's larger than memory.
truncate -s 200G huge
expect_refusal "it isn't plain text" review batch --rescan huge
rm huge
