#!/bin/sh
# Checks that a program that calls the package can be released. Adding the package as it is takes
# over a minute, to prove `must not panic`, so that's left to slow/install.sh. This checks what a
# caller's release asks for that line, and then makes the releases from a copy without it.
set -eu

work=$(mktemp -d)
trap 'rm -rf "$work"' EXIT

# A caller's release proves the guards of generic code again, for its own type of item, and may not
# manage one that needs claims. So those have to be in files that never see the items.
stet check -v blend.stet > "$work/checked" 2>&1 || { cat "$work/checked"; exit 1; }
grep 'left to the prover of claims' "$work/checked" > "$work/guards" || {
  echo "No guard is said to need claims. Has the wording of stet check changed?" >&2
  exit 1
}

while IFS=: read -r file line message; do
  # An inline function's guards are its callers' too.
  inlined=$(head -n "$line" "$file" | grep '^[a-z ]*fn ' | tail -n 1 |
    sed -nE 's/.*inline fn ([A-Za-z]+\.)?([a-z_]+).*/\2/p')
  callers=${inlined:+$(grep -lw "$inlined" blend.stet parts/*.stet)}
  if grep -qw -e T -e Owned "$file" $callers; then
    echo "$file:$line:$message" >&2
    echo "Generic code has that guard, so it has to be proved without claims." >&2
    exit 1
  fi
done < "$work/guards"

mkdir "$work/blend"
cp -R package.stet parts proofs "$work/blend"
grep -vx 'must not panic' blend.stet > "$work/blend/blend.stet"
test/callers/release.sh "$work/blend"
