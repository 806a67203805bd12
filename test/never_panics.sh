#!/bin/sh
# Checks that importers can claim that their calls never panic, as the README tells them to. Each
# proves the package again for its own type, so a proof that passes here may still fail for them.
set -eu

package=$PWD
projects=$(mktemp -d)
trap 'rm -rf "$projects"' EXIT

# Moves to a new project that has the package, and takes its program from standard input.
start_project() {
  cd "$(mktemp -d "$projects/importer_XXXXXX")"
  stet new . tool empty < /dev/null
  stet add "$package" me/quantiles < /dev/null
  cat > src/main.stet
}

expect_release() {
  start_project
  stet release
  out/main
}

for type in F64 F32 Duration Int Text; do
  echo "Changing the error of a summary of $type"
  expect_release <<END
must only panic explicitly

import me/quantiles { RankError, Summary }

fn retune(edit summary: Summary<$type>, error: RankError) {
  claim never panics

  summary.change_error(error) catch _ {}
}

fn main() {
  var summary = Summary<$type>.new(0.01)
  retune(edit summary, 0.1)
}
END

  echo "Combining summaries of $type, and then changing the error"
  expect_release <<END
must only panic explicitly

import me/quantiles { RankError, Summary }

fn retune(edit summary: Summary<$type>, other: Summary<$type>, error: RankError) {
  claim never panics

  summary.combine(other) catch _ {}
  summary.change_error(error) catch _ {}
}

fn main() {
  var summary = Summary<$type>.new(0.01)
  retune(edit summary, Summary<$type>.new(0.005), 0.1)
}
END
done
