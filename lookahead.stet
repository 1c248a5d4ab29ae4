// A bytecode runtime for scripts that batch their lookups.

pub module
