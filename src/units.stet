// A distance on a page. Netpbm's own tools keep a page's sides in a signed 32-bit number.
pub type Dots = Int where 1 <= it < 1 << 31
