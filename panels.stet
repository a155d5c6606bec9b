// Exact products of integer matrices, which are repacked into narrow panels when that pays.

pub module

import ./src/entry
import ./src/layout
import ./src/view
import ./src/accumulator

pub type Range = accumulator.Range

// The types that a matrix can hold: i8, u8, i16, u16, i32, u32 and Int.
pub trait Entry = entry.Entry

pub type Layout = layout.Layout
pub type View<T: Entry> = view.View<T>
pub type BadView = view.BadView
