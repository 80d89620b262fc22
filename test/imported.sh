#!/bin/sh
# Runs the README's examples from a project of their own, and compares what they print with the README.
# The other tests are inside the package, so they can use things that an importer can't.
set -eu

package=$PWD
work=$(mktemp -d)
trap 'rm -rf "$work"' EXIT

# Prints the README's code block that has this language and this number, counting from 1.
block() {
  awk -v fence='```'"$1" -v wanted="$2" '
    $0 == "```" { inside = 0 }
    inside { print }
    $0 == fence { inside = ++count == wanted }
  ' "$package/README.md"
}

stet new "$work/app" tool empty > /dev/null
cd "$work/app"
stet add "$package" local/pipeline > /dev/null
for number in 1 2 3 4; do
  block stet $number > src/main.stet
  block text $number > "$work/expected"
  stet run > "$work/printed"
  diff "$work/expected" "$work/printed"
done
