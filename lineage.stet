// A simulated file system whose files know their sources.

pub module
