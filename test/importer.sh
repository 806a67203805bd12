#!/bin/sh
# Adds the package to a new project, and checks that its users are left with nothing to prove.
# A `proved require` or a `must` line in the package can make this fail.
set -eu

package=$PWD
project=$(mktemp -d)
trap 'rm -rf "$project"' EXIT
cd "$project"
stet new . tool empty
stet add "$package" me/quantiles

cat > src/main.stet <<'END'
// This has no Summary<Int>, which the package's own programs all have.
import me/quantiles { Summary }

data Version { major: Int, label: Text }

Version is Ordered

data Rectangle { width: Int, height: Int }

// This can overflow, so nothing can be proved of it.
fn is_no_larger(a: Rectangle, b: Rectangle) -> Bool { a.width * a.height <= b.width * b.height }

// This can panic, has a loop and holds a value.
fn is_listed_no_later(names: [Text], a: Text, b: Text) -> Bool {
  for name in names {
    if name == a or name == b { return name == a }
  }

  panic("neither is listed")
}

// This isn't transitive.
fn loses_or_draws(a: u8, b: u8) -> Bool { (Int(b) - Int(a)).floor_mod(3) <= 1 }

// Makes every call, and prints the median.
fn report<T: Owned + Copy + Shown>(take summary: Summary<T>, values: [T]) {
  for value in values { summary.add(value) }
  summary.change_error(0.05)
  for value in values { _ = summary.rank(value) }
  _ = (summary.min(), summary.max(), summary.quantiles([0.1, 0.9]), summary.partition(4))
  _ = (summary.count, summary.tolerance(), summary.retained())
  if summary.quantile(0.5) is some(median) { Console.print("{median}") }
}

fn main() {
  report(Summary<F64>.new(0.1), [2.5, 0.5, 1.5])
  report(Summary<Version>.new(0.1), [Version { major: 2, label: "beta" }])
  report(Summary<Rectangle>.ordered_by(0.1, is_no_larger), [Rectangle { width: 2, height: 3 }])
  sizes: List<Text> = ["small", "medium", "large"]
  report(Summary<Text>.ordered_by(0.1, is_listed_no_later(sizes, _, _)), sizes)
  report(Summary<u8>.ordered_by(0.1, loses_or_draws), [7])
}
END

stet prove --thorough
stet run > printed.txt
diff - printed.txt <<'END'
1.5
Version { major: 2, label: "beta" }
Rectangle { width: 2, height: 3 }
medium
7
END

# Their own types and orders can be combined and saved, and so can a type that JSON can't write.
cat > src/main.stet <<'END'
import json { Json }
import me/quantiles { Snapshot, Summary, decode_snapshot }

data Rectangle is Json { width: Int, height: Int }

fn is_no_larger(a: Rectangle, b: Rectangle) -> Bool { a.width * a.height <= b.width * b.height }

fn main() {
  var waits = Summary<Duration>.new(0.1)
  waits.add(5ms)
  waits.combine(Summary<Duration>.restore(waits.snapshot()))

  var shapes = Summary<Rectangle>.ordered_by(0.1, is_no_larger)
  shapes.add(Rectangle { width: 2, height: 3 })
  saved = json.decode<Snapshot<Rectangle>>(json.encode(shapes.snapshot()))
  shapes.combine(Summary<Rectangle>.restore_ordered_by(saved, is_no_larger))
  text = json.encode(shapes.snapshot())
  shapes.combine(Summary<Rectangle>.restore_ordered_by(decode_snapshot(text), is_no_larger))
  Console.print("{waits.count} {shapes.count}")
}
END

stet prove --thorough
stet run > printed.txt
echo '2 4' | diff - printed.txt

# A server can share a summary between tasks, and prove that its own calls of it never panic.
cat > src/main.stet <<'END'
must only panic explicitly

import me/quantiles { RankError, Snapshot, Summary }
import tasks

shared type Monitor { latency_ms: Summary<u32> }

fn Monitor.record(edit self, ms: u32) {
  claim never panics

  @latency_ms.add(ms) catch _ {}
}

fn Monitor.receive(edit self, snapshot: Snapshot<u32>) -> Bool {
  claim never panics

  @latency_ms.combine(Summary<u32>.restore(snapshot)) catch _ { return false }
  true
}

fn Monitor.retune(edit self, error: RankError) -> Bool {
  claim never panics

  @latency_ms.change_error(error) catch _ { return false }
  true
}

fn Monitor.report(self) -> (Int, u32?) {
  claim never panics

  (@latency_ms.count, @latency_ms.quantile(0.5))
}

shared port Latency = Monitor { record, receive, retune, report }

fn main() {
  monitor = Monitor { latency_ms: Summary<u32>.new(0.01) }
  with Latency = take monitor {
    _ = tasks.map([u32(10), 20, 30], max_tasks: 3, ms => {
      var one = Summary<u32>.new(0.005)
      one.add(ms)
      for _ in 0..1000 {
        Latency.record(ms)
        _ = Latency.receive(one.snapshot())
        _ = Latency.retune(RankError.units(1_000_000 * Int(ms)))
        _ = tasks.sleep(1us)
      }
    })

    (count, median) = Latency.report()
    Console.print("{count} {median else 0}")
  }
}
END

stet prove --thorough
stet run > printed.txt
echo '6000 20' | diff - printed.txt

# Prints one of the README's blocks, given its language and its number among those.
readme_block() {
  awk -v fence="\`\`\`$1" -v wanted="$2" '
    /^```/ { inside = $0 == fence && ++seen == wanted; next }
    inside
  ' "$package/README.md"
}

# Each example in the README is a program too, and the first prints exactly the lines that it gives.
examples=$(grep -c '^```stet$' "$package/README.md")
for number in $(seq "$examples"); do
  readme_block stet "$number" > src/main.stet
  stet prove --thorough
  stet run > printed.txt
  if [ "$number" = 1 ]; then readme_block text 1 | diff - printed.txt; fi
done
