// Downloads one file from many peers. It decides which blocks to request from whom, and leaves the
// network, the disk and the clock to its caller.

pub module

import ./layout

pub type Block = layout.Block
pub type Layout = layout.Layout
pub type LayoutError = layout.LayoutError
