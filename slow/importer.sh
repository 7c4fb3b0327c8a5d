#!/bin/sh
# Proves a program that imports the package. Run it from the project's top after changing a proof.
#
# An importer proves much of the package again, and there the prover doesn't always infer that a
# lemma's text has a size that code can hold. That's why so many of them say
# `require text.size <= Size.max_items()`, which `stet prove` doesn't need here.
set -e
package=$PWD
app=$(mktemp -d)
trap 'rm -rf "$app"' EXIT
stet new "$app/desk" tool empty >/dev/null
cd "$app/desk"
stet add "$package" news/wirecut
rm -f src/main.tests
cat > src/main.stet <<'END'
must only panic explicitly

import news/wirecut { Desk, Outlet }

fn sent_size(desk: Desk, text: Str) -> Int {
  claim if succeeds { result <= min(text.size, 50) }

  story = desk.read(text)
  story.trim(:bytes(50))?.size else 0
}

fn message_size(desk: Desk, text: Str) -> Int {
  claim if succeeds { result <= 50 }

  story = desk.read(text)
  outlet = Outlet { limits: [:bytes(50), :words(9)], continuation_mark: " (MORE)", credit: " (AP)" }
  if story.send(outlet) is :sent(message) { message.text.size } else { 0 }
}

fn main() {
  desk = Desk.new()
  Console.print("{sent_size(desk, "Dr. Lee left.")} {message_size(desk, "Dr. Lee left.")}")
}
END
stet prove --thorough
