#!/bin/sh
# Checks that importers can claim that their calls never panic, as the README tells them to. Each
# proves the package again for its own type, so a proof that passes here may still fail for them.
set -eu

# Each type takes a while, so most are left to slow/never_panics.sh.
if [ "${1-}" = all ]; then
  types_to_change='F64 F32 Duration Int Text'
  types_to_add='Int F64'
  types_for_every_call='Int F64 Duration Text List<u8> Reading'
else
  types_to_change=F64 types_to_add=F64 types_for_every_call=F64
fi

package=$PWD
projects=$(mktemp -d)
trap 'rm -rf "$projects"' EXIT

# Moves to a new project that has the package, and takes its program from standard input.
start_project() {
  cd "$(mktemp -d "$projects/importer_XXXXXX")"
  stet new . tool empty < /dev/null
  stet add "$package" me/quantiles < /dev/null
  cat > src/main.stet
}

expect_release() {
  start_project
  stet release
  out/main
}

for type in $types_to_change; do
  echo "Changing the error of a summary of $type"
  expect_release <<END
must only panic explicitly

import me/quantiles { RankError, Summary }

fn retune(edit summary: Summary<$type>, error: RankError) {
  claim never panics

  summary.change_error(error) catch _ {}
}

fn main() {
  var summary = Summary<$type>.new(0.01)
  retune(edit summary, 0.1)
}
END

  echo "Combining summaries of $type, and then changing the error"
  expect_release <<END
must only panic explicitly

import me/quantiles { RankError, Summary }

fn retune(edit summary: Summary<$type>, other: Summary<$type>, error: RankError) {
  claim never panics

  summary.combine(other) catch _ {}
  summary.change_error(error) catch _ {}
}

fn main() {
  var summary = Summary<$type>.new(0.01)
  retune(edit summary, Summary<$type>.new(0.005), 0.1)
}
END
done

for type in $types_to_add; do
  echo "Adding to a summary of $type without looking at its count"
  expect_release <<END
must only panic explicitly

import me/quantiles { Summary }

fn record(edit summary: Summary<$type>, value: $type) {
  claim never panics

  summary.add(value) catch _ {}
}

fn main() {
  var summary = Summary<$type>.new(0.01)
  record(edit summary, 7)
}
END
done

# Every call has to be proved for each kind of type, with room to spare. Stet saves a proof in
# proofs/found/ if it took a long search, and such a proof may be lost for a type that isn't here.
for type in $types_for_every_call; do
  echo "Making every call on a summary of $type"
  receive_json="summary.combine(Summary<$type>.restore(decode_snapshot(text))) catch _ {}"
  if [ "$type" = Duration ]; then receive_json='_ = text'; fi  # JSON can't hold a Duration.
  start_project <<END
must only panic explicitly

import me/quantiles { Fraction, PartCount, RankError, Snapshot, Summary, decode_snapshot }

pub data Reading { level: F64, place: Text }

Reading is Ordered

fn record(edit summary: Summary<$type>, value: $type) {
  claim never panics

  summary.add(value) catch _ {}
}

fn receive(edit summary: Summary<$type>, saved: Snapshot<$type>, text: Str) {
  claim never panics

  summary.combine(Summary<$type>.restore(saved)) catch _ {}
  $receive_json
}

fn retune(edit summary: Summary<$type>, error: RankError) {
  claim never panics

  summary.change_error(error) catch _ {}
}

fn ask(summary: Summary<$type>, value: $type, fraction: Fraction, parts: PartCount) {
  claim never panics

  _ = (summary.min(), summary.max(), summary.quantile(fraction), summary.quantiles([fraction]))
  _ = (summary.partition(parts), summary.tolerance(), summary.retained(), summary.snapshot())
  _ = summary.rank(value) catch _ {}
}

fn main() {
  var summary = Summary<$type>.new(0.01)
  receive(edit summary, summary.snapshot(), "")
  retune(edit summary, 0.1)
  value = summary.min() else return
  record(edit summary, value)
  ask(summary, value, 0.5, 4)
}
END

  stet prove --thorough
  if [ -e proofs/found ]; then
    echo "These proofs took a long search:" proofs/found/*
    exit 1
  fi
done
