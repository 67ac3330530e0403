// What's assumed of the clock that gives entries their times of birth and of change. Both numbers
// are in nanoseconds.

// It moves in ticks of at most this length.
pub const tick = 10_000_000

// It lags behind the real clock by at most this much. That's a tick, and an allowance for a machine
// that stalls. So nothing that's born or changed from now on can get a time that's older than this.
pub const max_lag = 1_000_000_000
