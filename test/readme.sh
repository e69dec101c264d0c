#!/bin/sh
# Runs each of the README's examples in a new project, and compares what it prints with the block of
# text that follows it.
set -e

package=$PWD
projects=$(mktemp -d)
trap 'rm -rf "$projects"' EXIT

# Takes a language and a number, and prints that one of the README's blocks in the language.
block() {
  awk -v fence="\`\`\`$1" -v wanted="$2" '
    /^```/ { is_wanted = $0 == fence && ++seen == wanted; next }
    is_wanted' "$package/README.md"
}

cd "$projects"
stet new panel tool empty > /dev/null
cd panel
stet add "$package" me/blitter

examples=$(grep -c '^```stet$' "$package/README.md")
for number in $(seq "$examples"); do
  block stet "$number" > src/main.stet
  stet run src/main.stet > ../printed
  block text "$number" | diff - ../printed
  echo "example $number prints what's shown"
done
