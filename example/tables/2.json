{"functions": [
  {"name": "draw", "start": "0x2000", "end": "0x2100"},
  {"name": "main", "start": "0x2100", "end": "0x2200"}
]}
