#!/bin/sh
# Runs each program in README.md in a new project, and checks that it prints the text below it.
set -eu
package=$PWD
folder=$(mktemp -d)
trap 'rm -rf "$folder"' EXIT
cd "$folder"
awk '
  /^```stet$/ { file = ++count ".stet"; next }
  /^```text$/ { file = count ".expected"; next }
  /^```/ { file = ""; next }
  file { print > file }
' "$package/README.md"

stet new teams tool empty
cd teams
stet add "$package" local/regroup
for example in ../*.stet; do
  cp "$example" src/main.stet
  stet run src/main.stet > ../printed
  diff "${example%.stet}.expected" ../printed
done
