stet 55

// These programs import the package as feeds/blend, so they only compile once release.sh has added
// it. This file keeps them out of the package's own checks.
