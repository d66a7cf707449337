// Binds field paths that were written for one version of a program to the offsets of another.

pub module

import ./layouts

pub type Layout = layouts.Layout
pub type Record = layouts.Record
pub type Member = layouts.Member
pub type Type = layouts.Type
pub type Width = layouts.Width
pub type PointerWidth = layouts.PointerWidth
pub type BadLayout = layouts.BadLayout
pub type Flaw = layouts.Flaw
