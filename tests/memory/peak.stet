// The peak is the whole process's, so each limit needs a program of its own.

import unix

pub fn check_peak(max_bytes: Int, request: Str) {
  :ok(_, _, peak) = Process.resource_usage() else panic("the peak memory is known")
  if peak > max_bytes {
    Log.line("{request} took {peak >> 20} MB")
    panic("too much memory")
  }
}
