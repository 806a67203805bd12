// Turns a summary into plain data, and back.

part of quantiles

// This has to change if a snapshot's fields do, or what they mean.
const snapshot_version = 1

// All that a summary holds but its order, which is a function.
pub data Snapshot<T: Owned> {
  version: Int,
  error: RankError,
  count: Size,
  // The samples stand for all the values but the pending ones.
  samples: List<Sample<T>>,
  pending: List<T>,
}

pub Snapshot<T: Owned + Json> is Json

// Why a snapshot can't be restored.
pub type RestoreError = unknown_version(Int) | incomparable | out_of_order | ranks_do_not_fit

RestoreError is Shown {
  fn text(self) -> Text {
    match self {
      :unknown_version(version) => "the snapshot's version is {version}, which is unknown"
      :incomparable => "the snapshot has a value that can't be ordered"
      :out_of_order => "the snapshot's values are out of order"
      :ranks_do_not_fit => "the snapshot's ranks don't fit each other, its count or its error"
    }
  }
}

// Returns the summary as plain data. It can be written as JSON if the values can.
pub fn Summary.snapshot(self) -> Snapshot<T> {
  Snapshot {
    version: snapshot_version,
    error: @error,
    count: @count,
    samples: @samples,
    pending: @pending,
  }
}

// Returns the summary that a snapshot was taken of, which ordered values as `<` does.
pub fn Summary.restore<T: Owned + Copy + Ordered>(take snapshot: Snapshot<T>) -> Summary<T>
    fails RestoreError {
  Summary.restore_ordered_by(snapshot, natural_order)
}

// Returns the summary that a snapshot was taken of, given the order that it had. The snapshot can
// come from anywhere, but an edit that leaves it consistent can't be noticed.
pub fn Summary.restore_ordered_by(
  take snapshot: Snapshot<T>,
  take at_most: fn(T, T) -> Bool,
) -> Summary<T> fails RestoreError {
  Snapshot { version, error, count, samples, pending } = take snapshot
  order = Order { at_most }
  if version != snapshot_version { fail :unknown_version(version) }
  if not are_comparable(samples, order) or not pending.all(value => order.at_most(value, value)) {
    fail :incomparable
  }

  if not are_in_order(samples, order) { fail :out_of_order }

  // `add` never leaves a whole batch waiting, and queries would be slow if there were more.
  if pending.size >= whole.ceil_div(error.units) { fail :ranks_do_not_fit }
  sampled_count = Size.of(count - pending.size) else fail :ranks_do_not_fit
  if not ranks_fit(samples, sampled_count, 2 * tolerance_of(error, sampled_count) + 1) {
    fail :ranks_do_not_fit
  }

  proof a_stand_in_fits(samples, sampled_count, gap_limit(error, sampled_count), order)
  spec made_up = History { values: stand_in(samples) }
  Summary {
    error,
    count,
    order,
    samples,
    pending,
    sampled: proof_only(made_up),
    only_added: proof_only(false),
  }
}
