// Checks that JSON from another version can be told from JSON that's damaged.
import json
import quantiles { RestoreError, Snapshot, Summary }

type Ordering = usual | highest_first

fn is_at_least(a: Int, b: Int) -> Bool { a >= b }

// Restores in the way that the README shows.
fn restored(source: [u8], ordering: Ordering) -> Summary<Int> {
  snapshot = json.decode<Snapshot<Int>>(source)
  match ordering {
    :usual => Summary<Int>.restore(snapshot)
    :highest_first => Summary<Int>.restore_ordered_by(snapshot, is_at_least)
  }
}

test "a later version is refused as that, though its fields are different" {
  ordering = each(Ordering.all)
  second = `{"version":2,"error":0.1,"count":0,"tuples":[]}`
  third = `{"error":"fine","samples":7,"version":3}`
  expect restored(second, ordering) fails RestoreError.unknown_version(2)
  expect restored(third, ordering) fails RestoreError.unknown_version(3)
}

test "damaged JSON isn't taken for another version" {
  text = each(
    `{"version":1,"error":0.1,"count":0,"tuples":[]}`,
    `{"error":0.1,"count":0,"samples":[],"pending":[]}`,
    `{"version":2,`,
  )
  expect restored(text, each(Ordering.all)) fails json.Error { .. }
}

test "version 1 is restored" {
  text = `{"version":1,"error":0.1,"count":0,"samples":[],"pending":[]}`
  summary = restored(text, each(Ordering.all))
  expect summary.count == 0 and summary.error == 0.1
}

type Name = error | count | samples | pending | tuples

// Each name may be missing or repeated, or hold any JSON, and the version may be anywhere.
fn object_with(version: Str, fields: [(Name, json.Sample)], position: u8) -> Text {
  var members = fields.map(((name, value)) => "\"{name.name}\":{value.tree().json()}")
  members.insert(Int(position) % (fields.size + 1), "\"version\":{version}")
  "\{{members.join(",")}}"
}

test "an unknown version is refused as that, whatever its other fields are" (
  version: Int,
  fields: List<(Name, json.Sample)>,
  position: u8,
  ordering: Ordering,
) {
  if version == 1 { return }
  text = object_with("{version}", fields, position)
  expect restored(text, ordering) fails RestoreError.unknown_version(version)
}
