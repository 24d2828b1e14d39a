// What every election in one report has in common, whatever its ring and its algorithm.
import ./faults { Faults }
import ./totals { Counting }

pub data Conditions { faults: Faults, seed: Int, counting: Counting }
