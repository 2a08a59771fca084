{
  "account": "vila-fibra",
  "directions": "busier_peak",
  "discard": {"percent_rounded_down": 5},
  "price": {"commit_mbps": 500, "per_mbps": 2.50, "burst_per_mbps": 4.00},
  "links": [
    {"port": "edge1:ge0", "circuit": "SPO-101", "capacity_mbps": 1000, "counter_bits": 64},
    {"port": "edge2:fe0", "circuit": "SPO-102", "capacity_mbps": 100, "counter_bits": 32}
  ]
}
