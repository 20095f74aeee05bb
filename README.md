# Ordering the Grid Equations

Reorders a power network's equations, so that solving them creates fewer extra terms.
