// What the command line says about how to read the log. It's the same for every part of one.

import ./pool { Capacity }
import ./window { Window }

pub data Setup { capacity: Capacity, window: Window = Window {} }
