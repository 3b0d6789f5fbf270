// Whether a visit was long enough. The page uses this too, to warn before a claim is handed in.

pub fn is_enough(attended: Int, minimum: Int) -> Bool { attended >= minimum }
