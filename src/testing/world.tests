// What generated tests choose from. The choices are few, so that players repeat and scores tie.

pub type BoardName = daily | regional | weekly
pub type Few = Int where 1 <= it <= 3
