// Fits a party's pickup and drop-off into a lodge's boat trips.
