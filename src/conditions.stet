// What every election in one report has in common, whatever its ring and its algorithm.
import ./faults { Faults }
import ./trace { Counting }

pub data Conditions { faults: Faults, seed: Int, counting: Counting }
