#!/bin/sh
# Releases programs from projects of their own, as a user would. Such a release proves the package's
# claims again, without proofs/found, so it can fail where `stet prove` passes here. Run this from
# the package's folder. It takes several minutes.
set -e

package=$PWD
projects=$(mktemp -d)
trap 'rm -rf "$projects"' EXIT

# Takes a project's name, and what its program should print. The program is read from stdin.
check_release() (
  mkdir "$projects/$1"
  cd "$projects/$1"
  cat > "../$1.stet"
  stet new . tool empty > /dev/null
  stet add "$package" me/blitter
  mv "../$1.stet" src/main.stet
  stet release --fresh -o out/program
  test "$(out/program)" = "$2"
  echo "$1: released"
)

awk '/^```$/ { exit } is_code; /^```stet$/ { is_code = 1 }' README.md | check_release example f800
