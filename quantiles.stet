// A Greenwald-Khanna summary, which answers quantile, rank and partition queries about a stream
// that's too long to keep.

pub module
