// In main.tests, `simulate` is the command.

pub fn in_every_order(work: fn()) { simulate(only: [], work) }
