#!/bin/sh
# Follows README.md's commands to run its example in a separate project, and checks that it prints
# what README.md shows. Then does the same for a release, with and without the strict `must` line.
set -eu

package=$PWD
work=$(mktemp -d)
trap 'rm -rf "$work"' EXIT

# Prints README.md's block of code in this language.
block() { sed -n "/^\`\`\`$1\$/,/^\`\`\`\$/p" "$package/README.md" | sed '1d;$d'; }

block text > "$work/expected"
cd "$work"
eval "$(block sh | sed 's/PATH/"$package"/')"
block stet > src/main.stet
stet run src/main.stet > "$work/printed"
diff "$work/expected" "$work/printed"

for top in '// This importer allows guards.' 'must only panic explicitly'; do
  { printf '%s\n\n' "$top"; block stet; } > src/main.stet
  rm -rf out
  stet release
  out/main > "$work/printed"
  diff "$work/expected" "$work/printed"
done
