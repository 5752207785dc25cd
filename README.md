# Sharing a laser laboratory

An HTTP service that books experiments in shared laser rooms only when everyone present has training and eyewear for every beam that could reach them.
