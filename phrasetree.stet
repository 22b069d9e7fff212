// Lets a player reach any of thousands of phrases with two switches, for the least effort.

pub module

import ./search

pub type Effort = search.Effort
pub type Costs = search.Costs
