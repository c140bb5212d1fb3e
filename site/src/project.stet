import json { Json }
import ./art/picture { Picture }
import ./run { Run }
import ./setup { Setup }

// One print, as it's kept on the studio's shelf.
pub data Project is Json { key id: Int, picture: Picture, run: Run }

pub fn Project.setup(self) -> Setup { Setup { plan: @run.plan, picture: @picture } }
