#!/bin/sh
# Releases a program that imports the package with types of its own. A release proves again any of
# the package's claims that a `proved require` rests on, and such a search may fail for other types.
set -eu
package=$PWD
folder=$(mktemp -d)
trap 'rm -rf "$folder"' EXIT
cd "$folder"

stet new . tool empty
stet add "$package" local/treestream
cat > src/main.stet <<'END'
import local/treestream { Action, Branch, Decision, Event, HeaderDecision, Node, Rewriter, Skip }

// This can't be copied, and holds a float.
unique type Reading { celsius: F64 }

fn rule(_node: Node<Int, Reading>) -> Decision<Int, Reading> { :after_header(is_last, go_inside) }

fn is_last(child: Node<Int, Reading>) -> Bool { child.name == 9 }

fn go_inside(
  node: Node<Int, Reading>,
  _header: Branch<Int, Reading>,
  _boundary: Node<Int, Reading>?,
) -> HeaderDecision<Int, Reading> {
  if node.name == 1 { :now_with_rule(:wrap(0), rule) } else { :after_branch(wrap) }
}

fn wrap(_node: Node<Int, Reading>, _branch: Branch<Int, Reading>) -> Action<Int> { :wrap(0) }

fn main() {
  var rewriter = Rewriter<Int, Reading>.new(rule, buffer_limit: 1)
  var out = List<Event<Int, Reading>>()
  rewriter.push_all([:open(1), :leaf(2, Reading { celsius: 1.5 }), :close], edit out)
  rewriter.finish()

  var skipping = Rewriter<Int, Reading>.new(rule, buffer_limit: 0, skip_too_large: true)
  var skipped = List<Skip<Int>>()
  skipping.push_all_reporting([:open(1), :leaf(2, Reading { celsius: 1.5 })], edit out, edit skipped)
  Console.print("{out.size} events, {skipped.size} skipped")
}
END

stet release > release.log 2>&1 || { cat release.log; exit 1; }
test "$(out/main)" = "7 events, 1 skipped"
if grep '^Proved' release.log; then
  echo "an importer that claims nothing had to prove some of the package's claims"
  exit 1
fi
