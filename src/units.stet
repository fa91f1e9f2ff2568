// The units that coordinates may be written in.

pub type Unit = angstrom | bohr | nm | pm
