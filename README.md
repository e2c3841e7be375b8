# Across the Parade

A game for a plain line-by-line TCP client, in a neighborhood that an endless parade divides.
