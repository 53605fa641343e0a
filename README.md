# netswitch
A learning Ethernet switch with virtual networks (802.1Q VLANs), for simulated networks.
