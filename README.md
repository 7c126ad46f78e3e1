# rivertrips

Fits late pickups and drop-offs into a river lodge's boat trips. It's a Stet library for a Go program to call.
