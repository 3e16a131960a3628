// The pace of a motion that starts and stops gently.

// How much of the way it has gone, when this much of its time is up. Both run from 0 to 1.
pub fn eased(progress: F64) -> F64 { progress * progress * (3.0 - 2.0 * progress) }
