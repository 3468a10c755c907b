// The two fractions that the rules use. "Most" always means a majority, as it does in README.md.

pub fn is_majority(part: Int, whole: Int) -> Bool { 2 * part > whole }

// An empty part never is, even of an empty whole.
pub fn is_three_quarters(part: Int, whole: Int) -> Bool { part > 0 and 4 * part >= 3 * whole }

// The smallest part that's three quarters of the whole.
pub fn three_quarters_of(whole: Int) -> Int { (3 * whole).ceil_div(4) }
