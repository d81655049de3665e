#!/bin/sh
# Adds the package to a new program, and checks that README.md's example leaves its caller no guard.
set -eu

package=$PWD
program=$(mktemp -d)
trap 'rm -rf "$program"' EXIT
cd "$program"

stet new . tool empty > /dev/null
stet add "$package" local/dispatch > /dev/null
sed -n '/^```stet$/,/^```$/p' "$package/README.md" | grep -v '^```' > src/main.stet

stet check -v > report 2>&1 || { cat report; exit 1; }
if grep -q 'warning' report || ! grep -q ' 0 remain' report; then
  cat report
  exit 1
fi

test "$(stet run src/main.stet 2> /dev/null)" = "circle first
define (Circle, Circle)"
