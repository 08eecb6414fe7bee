# Robots Between Classes

An HTTP service that runs a nightly tournament for a class's berry-gathering robots.
