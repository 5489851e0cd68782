// Boolean search with partial credit.

pub module
