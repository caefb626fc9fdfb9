#!/bin/sh
# Runs each of README.md's programs as a new user would, and expects its output to begin as shown.
set -eu

package=$PWD
work=$(mktemp -d)
trap 'rm -rf "$work"' EXIT
cd "$work"

# Saves the programs as 1.stet, 2.stet and so on, and the output that follows each as 1.text.
awk '
  /^```stet$/ { count += 1; file = count ".stet"; next }
  /^```text$/ { file = count ".text"; next }
  /^```$/ { file = "" }
  file != "" { print > file }
' "$package/README.md"

stet new tune tool empty
cd tune
stet add "$package" music/motifs
for program in ../*.stet; do
  shown=${program%.stet}.text
  cp "$program" src/main.stet
  stet run > ../printed
  head -n "$(wc -l < "$shown")" ../printed | diff "$shown" -
done
