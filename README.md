# Land or Sea Zoom

A cropping duel on the coast of the Mandelbrot set, played in a terminal.
