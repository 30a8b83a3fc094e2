{"functions": [
  {"name": "main", "start": "0x1000", "end": "0x1100"},
  {"name": "draw", "start": "0x1100", "end": "0x1200"},
  {"name": "memcpy", "start": "0x9000", "end": "0x9100", "library": true}
]}
