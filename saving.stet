// Turns a summary into plain data, and back.

part of quantiles

// This has to change if a snapshot's fields do, or what they mean.
const snapshot_version = 1

// All that a summary holds but its order, which is a function.
pub data Snapshot<T: Owned> {
  version: Int,
  error: RankError,
  count: Size,
  // The samples stand for all the values but the pending ones.
  samples: List<Sample<T>>,
  pending: List<T>,
}

pub Snapshot<T: Owned + Json> is Json

// Why a snapshot can't be restored.
pub type RestoreError = unknown_version(Int) | incomparable | out_of_order | ranks_do_not_fit

RestoreError is Shown {
  fn text(self) -> Text {
    match self {
      :unknown_version(version) => "the snapshot's version is {version}, which is unknown"
      :incomparable => "the snapshot has a value that can't be ordered"
      :out_of_order => "the snapshot's values are out of order"
      :ranks_do_not_fit => "the snapshot's ranks don't fit each other, its count or its error"
    }
  }
}

// Returns the summary as plain data. It can be written as JSON if the values can.
pub fn Summary.snapshot(self) -> Snapshot<T> {
  claim @is_saved_as(result)
  claim if @order.is_consistent() { result.is_sound(@order) }

  Snapshot {
    version: snapshot_version,
    error: @error,
    count: @count,
    samples: @samples,
    pending: @pending,
  }
}

// Returns the summary that a snapshot was taken of, which ordered values as `<` does. Its claims
// are in proved.stet, since the prover gets stuck on them here in a program that never calls it.
pub fn Summary.restore<T: Owned + Copy + Ordered>(take snapshot: Snapshot<T>) -> Summary<T>
    fails RestoreError {
  Summary.restore_ordered_by(snapshot, natural_order)
}

// Returns the summary that a snapshot was taken of, given the order that it had. The snapshot can
// come from anywhere, but an edit that leaves it consistent can't be noticed.
pub fn Summary.restore_ordered_by(
  take snapshot: Snapshot<T>,
  take at_most: fn(T, T) -> Bool,
) -> Summary<T> fails RestoreError {
  claim never panics
  claim terminates
  claim succeeds == (old snapshot).is_sound(Order { at_most: old at_most })
  claim if succeeds { result.is_restored_from(old snapshot) }
  claim if succeeds { identical(result.order.at_most, old at_most) }

  Snapshot { version, error, count, samples, pending } = take snapshot
  order = Order { at_most }
  if version != snapshot_version { fail :unknown_version(version) }
  if not are_comparable(samples, order) or not pending.all(value => order.at_most(value, value)) {
    fail :incomparable
  }

  if not are_in_order(samples, order) { fail :out_of_order }

  // `add` never leaves a whole batch waiting, and queries would be slow if there were more.
  if pending.size >= batch_size_for(error) { fail :ranks_do_not_fit }
  sampled_count = Size.of(count - pending.size) else fail :ranks_do_not_fit
  if not ranks_fit(samples, sampled_count, widest_gap_for(error, sampled_count)) {
    fail :ranks_do_not_fit
  }

  proof a_stand_in_fits(samples, sampled_count, gap_limit(error, sampled_count), order)
  spec made_up = History { values: stand_in(samples) }
  Summary {
    error,
    count,
    order,
    samples,
    pending,
    sampled: proof_only(made_up),
    only_added: proof_only(false),
  }
}

// Reads a snapshot for `restore` or `restore_ordered_by`, as `json.decode` does. But if that fails
// and the JSON has another version, this fails with `:unknown_version`, as restoring would.
//
// Saved is a `Snapshot<T>`. If this said so, `stet add` would refuse the package, since it can't
// prove the guards in reading a record that has a field of an unknown type.
pub fn decode_snapshot<Saved: Owned + Json>(source: [u8]) -> Saved fails RestoreError | json.Error {
  json.decode<Saved>(source) catch problem {
    if version_in(source) is some(version) and version != snapshot_version {
      fail RestoreError.unknown_version(version)
    }

    fail problem
  }
}

// The one field that every version has.
data Versioned is Json { version: json.Number }

// Returns the version of a well-formed JSON object, if it's an integer.
//
// An Int field would fail on a version that's too long for it, which would then look like damage.
// So the field is a `json.Number`, which keeps the number as it was written. Its own `int` refuses
// 2.0 and 2e0, so it's put in a tree, whose `decimal` reads those exactly.
fn version_in(source: [u8]) -> Int? {
  Versioned { version } = json.decode<Versioned>(source) catch _ { return none }
  json.Tree.number(version).root().decimal(Int.min_value(), Int.max_value(), places: 0) catch _ {
    // One that's too long for an Int is still unknown, so it's reported as the nearest.
    if not version.source.trim_prefix("-").bytes.all(byte => byte.is_digit()) { return none }
    if version.source.starts_with("-") { Int.min_value() } else { Int.max_value() }
  }
}

// The claims above are written in terms of these definitions, which are never compiled.

// Some summary with this order could have given the snapshot's values and ranks.
spec fn Snapshot.is_sound<T: Owned + Copy>(self, order: Order<T>) -> Bool {
  sampled = @count - @pending.size
  @version == 1
    and follow(@samples, order)
    and order.can_compare(@pending)
    and @pending.size < values_per_rank(@error)
    and sampled >= 0
    and is_ranked(@samples, sampled, gap_limit(@error, sampled))
    and have_bands(@samples)
}

pub spec fn Summary.is_saved_as(self, snapshot: Snapshot<T>) -> Bool {
  snapshot.version == 1
    and snapshot.error == @error
    and snapshot.count == @count
    and identical(snapshot.samples, @samples)
    and identical(snapshot.pending, @pending)
}

// Each answer is a value from the stream, so it's one that the snapshot held.
pub spec fn Summary.is_restored_from(self, snapshot: Snapshot<T>) -> Bool {
  @is_saved_as(snapshot) and every value in @stream() {
    is_held(snapshot.samples, value) or appears_in(snapshot.pending, value)
  }
}

// Two summaries are the same in every field that code can read, so no call can tell them apart.
pub spec fn Summary.acts_like(self, other: Summary<T>) -> Bool {
  identical(self, Summary { ..other, sampled: @sampled, only_added: @only_added })
}

pub proof fn Summary.restoring_gives_it_back(self) {
  claim if @order.is_consistent() {
    @acts_like(Summary.restore_ordered_by(@snapshot(), @order.at_most))
  }
}
