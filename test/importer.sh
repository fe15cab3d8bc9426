#!/bin/sh
# Releases README.md's example in a separate project, as it stands and under the strict `must` line,
# and checks that it prints what README.md shows.
set -eu

package=$PWD
work=$(mktemp -d)
trap 'rm -rf "$work"' EXIT

# Prints README.md's block of code in this language.
block() { sed -n "/^\`\`\`$1\$/,/^\`\`\`\$/p" "$package/README.md" | sed '1d;$d'; }

block text > "$work/expected"
stet new "$work/importer" tool empty
cd "$work/importer"
stet add "$package" club/turns

for top in '// This importer allows guards.' 'must only panic explicitly'; do
  { printf '%s\n\n' "$top"; block stet; } > src/main.stet
  rm -rf out
  stet release
  out/main > "$work/printed"
  diff "$work/expected" "$work/printed"
done
