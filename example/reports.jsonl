{"release": 1, "addresses": ["0x9010", "0x1120", "0x1008"], "details": "while opening a photo"}
{"release": 2, "addresses": ["0x2040", "0x2080", "0x2080", "0x2104"], "details": "on a tablet"}
{"release": 3, "addresses": ["0x3000"]}
