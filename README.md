# lineage
A simulated file system that records which files each job read before writing, and finds the results that a changed measurement or calibration has made stale.
