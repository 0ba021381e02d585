# Earthquake Caption Pages

A library for C that condenses local shaking reports into television caption pages.
