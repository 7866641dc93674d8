// Names the package's laws, so that they're proved with it.

import ./conversion_laws
import ./text_laws
