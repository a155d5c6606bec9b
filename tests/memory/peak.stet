// Every limit here is in megabytes of 10^6 bytes, beyond a call's operands and result.

import unix

const megabyte = 1_000_000

pub fn peak_bytes() -> Int {
  :ok(_, _, peak) = Process.resource_usage() else panic("the peak memory is known")
  peak
}

// `held_bytes` is what the operands and the result take, with any kept copies. The peak is the
// whole process's and never falls, so that mustn't shrink from one check to the next.
pub fn check_peak(held_bytes: Int, max_megabytes: Int, request: Str) {
  taken = peak_bytes() - held_bytes
  if taken > max_megabytes * megabyte {
    Log.line("{request} took {taken / megabyte} MB, and may take {max_megabytes}")
    panic("too much memory")
  }
}
