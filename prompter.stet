// Decides what to tell a walker, and when.

import ./src/fixes
import ./src/route
