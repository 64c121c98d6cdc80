# Gauging selection picker

A full-screen picker for the gaugings behind a stream's rating curve.
