# Leapfrogging the Wide Load

An HTTP service that guides an oversize truck and its escorts along a fixed route.
