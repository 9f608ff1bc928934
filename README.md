# Magnet Pendulum Map
A full-screen terminal exhibit that maps where a pendulum comes to rest among magnets.

    stet run
