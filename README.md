# Unfolding Radar Winds

A TCP server that restores the wrapped wind speeds in a weather radar's beams.
