// What README.md says that an object is charged. The tests check the package against this, so it
// mustn't use the package's own formula.

const header_bytes = 16
pub const link_bytes = 4

// For lengths so large that their charge may not fit in an Int.
pub fn wide_charge_of(links: Int, bytes: Int) -> i128 {
  (header_bytes + i128(links) * link_bytes + bytes + 7) / 8 * 8
}

pub fn charge_of(links: Int = 0, bytes: Int = 0) -> Int { Int(wide_charge_of(links, bytes)) }

// The most data that an object can have for a charge.
pub fn bytes_to_fill(charge: Int, links: Int = 0) -> Int {
  charge - header_bytes - links * link_bytes
}
