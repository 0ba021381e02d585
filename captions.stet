// Condenses an earthquake's local shaking reports into television caption pages.

import ./src/width
import ./src/atlas
