#!/bin/sh
# Runs README.md's example, and compares what it prints with what the README shows.
set -e

block() { sed -n "/^\`\`\`$1\$/,/^\`\`\`\$/p" README.md | grep -v '^```'; }

mkdir -p tmp

# Inside the package, it's imported without a scope.
block stet | sed 's|cave/lineage|lineage|' > tmp/readme.stet
block text > tmp/readme.expected
stet build tmp/readme.stet -o tmp/readme
tmp/readme | diff tmp/readme.expected -
