# Hotplug test rig

A TCP server that plays a tree of switchable hubs and pretend peripherals, for testing how driver software handles devices appearing and vanishing.

    stet build
    tmp/main --listen 127.0.0.1:7600
