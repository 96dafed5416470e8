# Soil Probe Correction Review

An HTTP service that traces side-by-side comparisons of soil probes back to a laboratory
calibration, proposes an offset for each probe, and finds comparisons that contradict each other.
