// The caller's ways to keep a bulletin short.

import ./reports { Intensity }

pub data Limits {
  // A town that's weaker than this is shown only if viewers were told of stronger shaking there.
  lowest: Intensity? = none,
}
