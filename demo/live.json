{
  "default": "deny",
  "max_rules": 100,
  "rules": [
    {"name": "block", "action": "deny", "protocol": "any", "source": "192.0.2.0/24", "destination": "any", "ports": "any"},
    {"name": "ssh", "action": "allow", "protocol": "tcp", "source": "any", "destination": "10.0.0.0/24", "ports": "22"},
    {"name": "web", "action": "allow", "protocol": "tcp", "source": "any", "destination": "10.0.0.5/32", "ports": "443"}
  ]
}
