#!/bin/sh
# Checks which names, values and messages compile, against README.md's "Names and values".
set -eu
package=$PWD
folder=$(mktemp -d)
trap 'rm -rf "$folder"' EXIT
cd "$folder"

stet new . tool empty
stet add "$package" local/treestream

# Takes a function, and "check: passed" or the code of the error that it should get.
expect() {
  cat > src/case.stet <<END
import local/treestream { Error, Rewriter, Skip }

pub unique type Ticket { id: Int }
pub unique type Debt { id: Int } must finish
pub type Tag { id: Int }

pub fn $1
END
  stet check src/case.stet > check.log 2>&1 || true
  grep -q "$2" check.log || { echo "expected $2 of: $1"; cat check.log; exit 1; }
}

expect 'f(_rewriter: Rewriter<List<u8>, Ticket>) {}' 'check: passed'
expect 'f(_rewriter: Rewriter<Tag, Tag>) {}' 'check: passed'
for types in 'Str, Int' 'Ticket, Int' 'Int, Str' 'Int, Debt'; do
  expect "f(_rewriter: Rewriter<$types>) {}" unmet-trait
done

for type in Error Skip; do
  expect "f(shown: $type<Int>) -> Text { \"{shown}\" }" 'check: passed'
  expect "f(shown: $type<List<u8>>) -> Text { \"{shown}\" }" not-printable
  expect "f(shown: $type<Tag>) -> Text { \"{shown}\" }" not-printable
done
