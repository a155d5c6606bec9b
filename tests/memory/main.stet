// Checks README.md's account of working memory, with a module for each rule. The peak is the whole
// process's, so this runs just the check that it's given. With no argument, it lists them.

import ./deep_products
import ./held_once
import ./scaled_pieces
import ./thin_operands
import ./wide_batches

type Check =
  | deep_windows
  | deep_scaled
  | shallow_held_once
  | wide_held_once
  | scaled_pieces
  | thin_operands
  | wide_batches

fn main() {
  [name] = Env.args() else {
    for check in Check.all { Console.print(check.name) }
    return
  }

  match Check.from_name(name.text()) else panic("there's no such check") {
    :deep_windows => deep_products.check_windows()
    :deep_scaled => deep_products.check_scaled()
    :shallow_held_once => held_once.check_shallow()
    :wide_held_once => held_once.check_wide()
    :scaled_pieces => scaled_pieces.check()
    :thin_operands => thin_operands.check()
    :wide_batches => wide_batches.check()
  }
}
