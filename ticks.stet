// Change tracking for the entity tables of a game or a simulation.

pub module
