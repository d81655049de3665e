#!/bin/sh
# Adds the package to a new program, and checks that README.md's examples leave a caller no guard.
set -eu

package=$PWD
program=$(mktemp -d)
trap 'rm -rf "$program"' EXIT
cd "$program"

stet new . tool empty > /dev/null
stet add "$package" local/dispatch > /dev/null

# Takes an example's number, and what it should print.
check_example() {
  awk -v wanted="$1" '/^```/ { inside = $0 == "```stet" && ++seen == wanted; next } inside' \
    "$package/README.md" > src/main.stet

  stet check -v > report 2>&1 || { cat report; exit 1; }
  if grep -q 'warning' report || ! grep -q ' 0 remain' report; then
    cat report
    exit 1
  fi

  test "$(stet run src/main.stet 2> /dev/null)" = "$2"
}

check_example 1 "circle first
define (Circle, Circle)"

check_example 2 "a circle
methods [1, 2] tie"

check_example 3 "it can reach [1, 2]
[0, 1] tie for (F64, F32)
no method for (Ratio, Ratio)
define (Float, Float)"
