#!/bin/sh
# Adds the package to a new program, and releases that. A user's release proves parts of the package
# again, for their own types and width function, so it can fail where ours passes.

set -eu
package=$PWD
folder=$(mktemp -d)
trap 'rm -rf "$folder"' EXIT
cd "$folder"

stet new . tool empty >/dev/null
stet add "$package" local/excerpt >added.txt 2>&1 || { cat added.txt; exit 1; }
if grep "unproved guard" added.txt; then exit 1; fi

rm -f src/main.tests
cat >src/main.stet <<'END'
import local/excerpt { Diagnostic, Edit, Fix, Label, Options, Source, Span, render }

type Level = warning

const widths: List<Size> = [1, 2]

// This loops, and panics on most symbols that aren't ASCII. The package's proofs mustn't mind.
fn width(symbol: Str) -> Size {
  var total: Size = 0
  for c in symbol.chars { total += widths[c.utf8_size() - 1] }
  total
}

fn main() {
  span = Span { start: 2, end: 3 }
  diagnostic = Diagnostic<Level, Text> {
    severity: :warning,
    message: "odd",
    labels: [Label { span, message: "here", style: "red" }],
    fixes: [Fix { message: "drop it", edits: [Edit { span, replacement: "" }] }],
  }

  Console.print("{render([Source("a", "αx")], diagnostic, Options { width })}")
}
END

stet release src/main.stet -o program
./program | grep -x '  |   ^ here'
