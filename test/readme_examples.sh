#!/bin/sh
# Runs each program in README.md as a reader would, in a project that has added this package, and
# compares what it prints with the block of text that follows it.

set -eu

package=$PWD
folder=$(mktemp -d)
trap 'rm -rf "$folder"' EXIT

cd "$folder"
cp "$package/package.stet" .
stet add "$package" survey/datum_chain
mkdir -p src examples

awk '
  /^```stet$/ { file = "examples/" ++count ".stet"; next }
  /^```text$/ { file = "examples/" count ".txt"; next }
  /^```$/ { file = "" }
  file { print > file }
' "$package/README.md"

for example in examples/*.stet; do
  mv "$example" src/main.stet
  stet run src/main.stet > printed.txt
  diff "${example%.stet}.txt" printed.txt
done
