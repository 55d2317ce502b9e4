// Finds plot phrases from chapters that a reader hasn't reached, and returns the stretches of text
// to black out.

pub module
