// A bytecode runtime for scripts that batch their lookups.

pub module

import ./runtime/values

pub type Value = values.Value
