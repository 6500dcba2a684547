// Tracks who holds references to remote objects as they are copied among processes, so that an
// owner knows when each object can safely be released.

pub module

import ./wire

pub type ProcessId = wire.ProcessId
