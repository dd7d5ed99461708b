#!/bin/sh
# Runs and proves the README's examples in a project of their own. An importer proves some of this
# package's claims again, and knows less about their callers, so one can fail there and pass here.
set -eu

package=$PWD
project=$(mktemp -d)
trap 'rm -rf "$project"' EXIT

# Prints the README's code block that has this language and this number, counting from 1.
example() {
  awk -v fence="\`\`\`$1" -v wanted="$2" '
    /^```/ { is_inside = ($0 == fence && ++seen == wanted); next }
    is_inside
  ' "$package/README.md"
}

stet new "$project/user" tool empty
cd "$project/user"
stet add "$package" local/smtlib
for number in 1 2 3 4 5; do
  example stet $number > src/main.stet
  stet prove
  stet run src/main.stet > "$project/printed"
  example smt2 $number | diff - "$project/printed"
done
