{"networks": [
  {"name": "filling", "delay_ms": 20, "devices": [
    {"serial": "SW-4410", "type": "switch", "ports": 8},
    {"serial": "DR-7731", "type": "drive", "on": {"device": "SW-4410", "port": 2}},
    {"serial": "DR-0284", "type": "drive", "on": {"device": "DR-7731", "port": 2}, "uplink": 2},
    {"serial": "DR-5509", "type": "drive", "on": {"device": "DR-0284", "port": 1}},
    {"serial": "SE-1163", "type": "sensor", "ports": 1, "on": {"device": "SW-4410", "port": 4}}
  ]},
  {"name": "packing", "delay_ms": 20, "devices": [
    {"serial": "SW-9052", "type": "switch", "ports": 8},
    {"serial": "SE-6620", "type": "sensor", "on": {"device": "SW-9052", "port": 2}},
    {"serial": "DR-8846", "type": "drive", "on": {"device": "SE-6620", "port": 2}},
    {"serial": "SE-2975", "type": "sensor", "ports": 1, "on": {"device": "SW-9052", "port": 3}}
  ]}
]}
