// The peak is the whole process's, so each limit needs a program of its own.

import unix

pub fn peak_bytes() -> Int {
  :ok(_, _, peak) = Process.resource_usage() else panic("the peak memory is known")
  peak
}

pub fn check_peak(max_bytes: Int, request: Str) {
  if peak_bytes() > max_bytes {
    Log.line("{request} took {peak_bytes() >> 20} MB")
    panic("too much memory")
  }
}
