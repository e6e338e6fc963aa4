#!/bin/sh
# Checks that a program that calls the package can be released. Adding the package as it is takes
# over a minute, to prove `must not panic`, so that's left to slow/install.sh. This checks what a
# caller's release asks for that line, and then makes the releases from a copy without it.
set -eu

work=$(mktemp -d)
trap 'rm -rf "$work"' EXIT

# A caller's release proves the guards of generic code again, for its own type of item, and may not
# manage one that needs claims. So those have to be in files that never see the items.
stet check -v blend.stet > "$work/checked" 2>&1 || { cat "$work/checked"; exit 1; }
grep 'left to the prover of claims' "$work/checked" > "$work/guards" || {
  echo "No guard is said to need claims. Has the wording of stet check changed?" >&2
  exit 1
}

for file in $(cut -d: -f1 "$work/guards" | sort -u); do
  if grep -qw -e T -e Owned "$file"; then
    grep "^$file:" "$work/guards" >&2
    echo "$file has generic code, so its guards have to be proved without claims." >&2
    exit 1
  fi
done

mkdir "$work/blend"
cp -R package.stet parts proofs "$work/blend"
grep -vx 'must not panic' blend.stet > "$work/blend/blend.stet"
test/callers/release.sh "$work/blend"
