#!/bin/sh
# The proof that copies don't affect each other is for functions that work lane by lane. This checks
# that a program which imports the package can't mix lanes in any of the ways that we know of.
set -e
package=$(pwd)
folder=$(mktemp -d)
trap 'rm -rf "$folder"' EXIT

cd "$folder"
cp "$package/package.stet" .
stet add "$package" local/ensemble > /dev/null

check() {
  cat > main.stet <<END
import local/ensemble { Lanes }

fn rate(t: Lanes, y: Lanes) -> Lanes { t + $1 }

fn main() { _ = rate(Lanes.of(0.0), Lanes.of(1.0)) }
END
  stet check main.stet > report.txt 2>&1
}

expect_error() {
  if check "$2" || ! grep -q "error: $1:" report.txt; then
    echo "expected the error $1 for: $2"
    cat report.txt
    exit 1
  fi
}

check 'y.max(t)' || { cat report.txt; exit 1; }
expect_error private-field 'Lanes.of(y.lane[0])'
expect_error not-printable 'Lanes.of(F64("{y}".size))'
expect_error capture-edited '{ var sum = 0.0; y.map(x => { sum += x; sum }) }'
expect_error not-comparable 'if y == t { y } else { t }'
expect_error not-comparable 'if [y] == [t] { y } else { t }'
