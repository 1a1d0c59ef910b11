#!/bin/sh
# Runs README.md's example in a new program that adds this package, and compares what it prints.
set -eu

package=$PWD
block() { sed -n "/^\`\`\`$1\$/,/^\`\`\`\$/p" "$package/README.md" | sed '1d;$d'; }

work=$(mktemp -d)
trap 'rm -rf "$work"' EXIT
stet new "$work/example" tool empty
cd "$work/example"
stet add "$package" kernel/mounts
block stet > src/main.stet
block text > expected.txt
stet run src/main.stet > printed.txt
diff expected.txt printed.txt
