# Old Names for New Kilns

A TCP broker that rewrites topic names and units between generations of kiln controllers.
