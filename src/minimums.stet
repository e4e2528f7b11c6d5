// The fewest samples and speakers that the lab lets a statistic rest on.

// It takes three points to have a spread in two dimensions.
pub type MinSamples = Int where it >= 3, "must be at least 3"

pub type MinSpeakers = Int where it >= 1, "must be at least 1"

// A group's statistic has to meet both.
pub data Minimums { samples: MinSamples, speakers: MinSpeakers }
