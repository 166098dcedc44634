{"networks": [
  {"name": "filling", "devices": [
    {"name": "cabinet", "type": "switch", "address": "10.0.1.1"},
    {"name": "infeed", "type": "drive", "address": "10.0.1.11", "on": {"device": "cabinet", "port": 2}},
    {"name": "carousel", "type": "drive", "address": "10.0.1.12", "on": {"device": "infeed", "port": 2}},
    {"name": "outfeed", "type": "drive", "address": "10.0.1.13", "on": {"device": "carousel", "port": 2}},
    {"name": "level", "type": "sensor", "address": "10.0.1.21", "on": {"device": "cabinet", "port": 3}}
  ]},
  {"name": "packing", "devices": [
    {"name": "cabinet", "type": "switch", "address": "10.0.2.1"},
    {"name": "belt", "type": "drive", "address": "10.0.2.11", "on": {"device": "cabinet", "port": 2}},
    {"name": "lift", "type": "drive", "address": "10.0.2.12", "on": {"device": "belt", "port": 2}},
    {"name": "gate", "type": "sensor", "address": "10.0.2.21", "on": {"device": "cabinet", "port": 3}}
  ]}
]}
