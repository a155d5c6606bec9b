test "the demo finds every hidden wave" {
  expect main() == 0
  lines = Console.print.calls.map(call => call.args.t)
  expect lines[..2] == ["256 x 256 by 256 x 1: direct", "256 x 256 by 256 x 64: packed"]
  for batch in lines[2..5] {
    (hidden, found) = batch.cut('\n')
    expect found == hidden.replace("hidden", "found ")
  }

  expect lines[5] == "2^40 squared: entries in these ranges could overflow a 64-bit sum"
}
