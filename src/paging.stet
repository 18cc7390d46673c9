// How many items a page of any list may have.

pub type PageSize = Int where 1 <= it <= 1_000

pub const usual_size = 100
