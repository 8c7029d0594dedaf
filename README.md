# lobes

Draws an antenna's pattern on polar decibel grids, and labels its beams and gaps.
