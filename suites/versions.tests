// Checks that JSON from another version can be told from JSON that's damaged.
import json
import quantiles { RestoreError, Snapshot, Summary, decode_snapshot }
import ./helpers { is_at_least, summary_of }

type Ordering = usual | highest_first

// Restores in the way that the README shows.
fn restored(source: [u8], ordering: Ordering) -> Summary<Int> {
  match ordering {
    :usual => Summary<Int>.restore(decode_snapshot(source))
    :highest_first => Summary<Int>.restore_ordered_by(decode_snapshot(source), is_at_least)
  }
}

test "a later version is refused as that, though its fields are different" {
  ordering = each(Ordering.all)
  second = `{"version":2,"error":0.1,"count":0,"tuples":[]}`
  third = `{"error":"fine","samples":7,"version":3}`
  expect restored(second, ordering) fails RestoreError.unknown_version(2)
  expect restored(third, ordering) fails RestoreError.unknown_version(3)
}

test "damaged JSON isn't taken for another version" {
  text = each(
    `{"version":1,"error":0.1,"count":0,"tuples":[]}`,
    `{"error":0.1,"count":0,"samples":[],"pending":[]}`,
    `{"version":2,`,
  )
  expect restored(text, each(Ordering.all)) fails json.Error { .. }
}

test "version 1 is restored" {
  text = `{"version":1,"error":0.1,"count":0,"samples":[],"pending":[]}`
  summary = restored(text, each(Ordering.all))
  expect summary.count == 0 and summary.error == 0.1
}

test "version 1 may have an extra field, and samples with no band" {
  text = `{"version":1,"error":0.1,"count":4,"note":"x",`
    + `"samples":[{"value":5,"min_rank":1,"max_rank":1}],"pending":[9,2,7]}`
  summary = restored(text, :usual)
  expect summary.min() == 2 and summary.max() == 9
  expect summary.quantile(0.5) == 5 and summary.rank(7) == 2
  expect json.encode(summary.snapshot())
    == `{"version":1,"error":0.100000000,"count":4,`
      + `"samples":[{"value":5,"min_rank":1,"max_rank":1,"band":0}],"pending":[9,2,7]}`
}

type Name = error | count | samples | pending | tuples

// Each name may be missing or repeated, or hold any JSON, and the version may be anywhere.
fn object_with(version: Str, fields: [(Name, json.Sample)], position: u8) -> Text {
  var members = fields.map(((name, value)) => "\"{name.name}\":{value.tree().json()}")
  members.insert(Int(position) % (fields.size + 1), "\"version\":{version}")
  "\{{members.join(",")}}"
}

test "an unknown version is refused as that, whatever its other fields are" (
  version: Int,
  fields: List<(Name, json.Sample)>,
  position: u8,
  ordering: Ordering,
) {
  if version == 1 { return }
  text = object_with("{version}", fields, position)
  expect restored(text, ordering) fails RestoreError.unknown_version(version)
}

test "a later version's fields may be nested to any depth" {
  text = `{"samples":` + "[".repeat(20_000) + "]".repeat(20_000) + `,"version":2}`
  expect restored(text, :usual) fails RestoreError.unknown_version(2)
}

test "a version is any whole number, however it's written" {
  (written, version) = each(
    ("2.0", 2),
    ("2e1", 20),
    ("-0", 0),
    ("9223372036854775808", Int.max_value()),
    ("-9223372036854775809", Int.min_value()),
  )
  expect restored(object_with(written, [], 0), :usual) fails RestoreError.unknown_version(version)
}

test "a version with a point or an exponent is only read if it fits in an Int" {
  expect restored(`{"version":1e18}`, :usual) fails RestoreError.unknown_version(
    1_000_000_000_000_000_000
  )
  expect restored(`{"version":1e30}`, :usual) fails json.Error { .. }

  summary = restored(`{"version":1.0,"error":0.1,"count":0,"samples":[],"pending":[]}`, :usual)
  expect summary.count == 0 and summary.retained() == 0
}

test "anything else in its place is damage" {
  written = each("2.5", "9223372036854775808.5", `"2"`, "null", "[2]", `1,"version":2`, `2}{`)
  expect restored(object_with(written, [], 0), :usual) fails json.Error { .. }
}

test "version 1 is read or refused just as it is by json.decode" (
  stream: List<i8>,
  damage: (u16, u8)?,
) {
  var source = json.encode(summary_of(0.25, stream).snapshot()).into_bytes()
  start = `{"version":1,`.size
  if damage is some((at, byte)) { source[start + Int(at) % (source.size - start)] = byte }

  expected = json.decode<Snapshot<i8>>(source) catch problem {
    expect decode_snapshot<Snapshot<i8>>(source) fails json.Error(reason)
      and "{reason}" == "{problem}"
    return
  }

  expect decode_snapshot<Snapshot<i8>>(source) == expected
}
