#!/bin/sh
# Adds the package to a new project, and releases README.md's example of blending by key there. Both
# steps check the package in ways that its own `stet prove` doesn't. Run this from the top folder.
set -eu

package=$PWD
app=$(mktemp -d)
trap 'rm -rf "$app"' EXIT
stet new "$app" tool empty
cd "$app"
stet add "$package" feeds/blend
rm -f src/*.tests

awk '/^```$/ { on = 0 } on { print } /^```stet$/ { on = ++seen == 2 }' "$package/README.md" \
  > src/main.stet
grep -q blend_by_key src/main.stet
stet release
out/main > printed
sed -n 's|.*Console.print.*// ||p' src/main.stet | diff - printed
