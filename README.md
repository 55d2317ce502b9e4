# spoilers

A Stet package that finds plot phrases from chapters a reader hasn't reached, and returns the
stretches of text that a reading app should black out.
