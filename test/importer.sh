#!/bin/sh
# Runs the README's example as a project of its own, and proves it. An importer proves some of this
# package's claims again, and knows less about their callers, so one can fail there and pass here.
set -eu

package=$PWD
project=$(mktemp -d)
trap 'rm -rf "$project"' EXIT

# Prints the README's code block in this language.
example() { sed -n "/^\`\`\`$1\$/,/^\`\`\`\$/p" "$package/README.md" | grep -v '^```'; }

stet new "$project/user" tool empty
cd "$project/user"
stet add "$package" local/smtlib
example stet > src/main.stet
stet prove
stet run src/main.stet > "$project/printed"
example smt2 | diff - "$project/printed"
