# Neighbor Interference Check

An HTTP service that predicts how far a proposed well would lower the water in its neighbors' wells.
