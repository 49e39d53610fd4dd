[
  {"name": "customer", "protocol": "tcp", "source": "203.0.113.7", "destination": "10.0.0.5", "port": 443},
  {"name": "intruder", "protocol": "tcp", "source": "192.0.2.1", "destination": "10.0.0.9", "port": 22},
  {"name": "visitor", "protocol": "tcp", "source": "192.0.2.1", "destination": "10.0.0.5", "port": 443}
]
