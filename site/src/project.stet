import json { Json }
import ./art/picture { Picture }
import ./run { Run }

// One print, as it's kept on the studio's shelf.
pub data Project is Json { key id: Int, picture: Picture, run: Run }
