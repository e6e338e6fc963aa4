#!/bin/sh
# Adds the package in the given folder to a new project, and releases each program here and each
# example in README.md. Each has to print what the comments after its Console.print calls say. Run
# this from the top folder.
set -eu

top=$PWD
package=$1
app=$(mktemp -d)
trap 'rm -rf "$app"' EXIT
stet new "$app" tool empty
cd "$app"
stet add "$package" feeds/blend

for file in "$top"/test/callers/*.stet; do
  name=$(basename "$file" .stet)
  if [ "$name" = package ]; then continue; fi
  mkdir "src/$name"
  cp "$file" "src/$name/main.stet"
done

for n in $(seq "$(grep -c '^```stet$' "$top/README.md")"); do
  mkdir "src/readme_$n"
  awk -v n="$n" '/^```$/ { on = 0 } on { print } /^```stet$/ { on = ++seen == n }' \
    "$top/README.md" > "src/readme_$n/main.stet"
done

failed=
for program in src/*/; do
  name=$(basename "$program")
  sed -n 's|.*Console.print.*  // ||p' "src/$name/main.stet" > expected
  if ! { stet release "src/$name" && "out/$name" > printed && diff expected printed; }; then
    failed="$failed $name"
  fi
done

if [ -n "$failed" ]; then
  echo "These didn't release, or didn't print what they should:$failed" >&2
  exit 1
fi
