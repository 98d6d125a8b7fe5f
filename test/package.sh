#!/bin/sh
# Adds the library to another project, as its users do, and runs a program there.
set -eu

library=$PWD
scratch=$(mktemp -d)
trap 'rm -rf "$scratch"' EXIT

cd "$scratch"
stet new user tool empty
cd user
stet add "$library" team/revshare

cat > src/main.stet <<'END'
import team/revshare

fn main() {
  entries = ["product Game", "join Ann 40", "work Ann Game 1", "sale 90 Game"]
  books = revshare.replay(entries.map(entry => "2026-01-01 {entry}").join("\n"))
  for drawn in revshare.statements(books) { Console.print("{drawn.person} {drawn.total()}") }
}
END

printed=$(stet run src/main.stet)
[ "$printed" = "Ann 90" ] || { echo "the user's program printed: $printed"; exit 1; }
