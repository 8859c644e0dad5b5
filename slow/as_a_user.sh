#!/bin/sh
# Adds the package to a new program, and proves and runs the README's example there. A proof that
# passes in this folder can still fail in an importer's. Run this from the package's top.
set -e
package=$PWD
program=$(mktemp -d)
trap 'rm -rf "$program"' EXIT
cd "$program"
stet new . tool empty
rm -f src/*.tests
sed -n '/^```stet$/,/^```$/p' "$package/README.md" | grep -v '^```' > src/main.stet
stet add "$package" lab/pageturn
stet check
stet prove
stet build -o tmp/example
tmp/example | grep -x 'Shut down below 3564 mV.'
