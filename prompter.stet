// Decides what to tell a walker, and when.

import ./src/route
