#!/bin/sh
# Builds README.md's example in a program that imports the package, and checks what it prints.
set -eu
package=$PWD
work=$(mktemp -d)
trap 'rm -rf "$work"' EXIT

block() { sed -n "/^\`\`\`$1\$/,/^\`\`\`\$/{/^\`\`\`/!p;}" "$package/README.md"; }

cd "$work"
stet new desk tool empty
cd desk
rm -f src/*.tests
block stet > src/main.stet
stet add "$package" airport/bagtag
stet build src/main.stet --dev -o desk
./desk > printed
block text | diff - printed
