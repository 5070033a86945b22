// A quick hash, which sends numbers that are close together, or evenly spaced, far apart.
pub fn scattered(number: u64) -> u64 { (number *% 0x9e37_79b9_7f4a_7c15) >> 32 }
