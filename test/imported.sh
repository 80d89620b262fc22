#!/bin/sh
# Runs the README's example from a project of its own, and compares what it prints with the README.
# The other tests are inside the package, so they can use things that an importer can't.
set -eu

package=$PWD
work=$(mktemp -d)
trap 'rm -rf "$work"' EXIT

# Prints the README's code block in this language.
block() { sed -n "/^\`\`\`$1\$/,/^\`\`\`\$/p" "$package/README.md" | sed '1d;$d'; }

stet new "$work/app" tool empty > /dev/null
cd "$work/app"
stet add "$package" local/pipeline > /dev/null
block stet > src/main.stet
block text > "$work/expected"
stet run > "$work/printed"
diff "$work/expected" "$work/printed"
