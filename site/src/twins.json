[
  {"donkey": "clover", "fairs": [10569, 11563], "sides": "LLLRRRL"},
  {"donkey": "biscuit", "fairs": [16, 25], "sides": "LLR"},
  {"donkey": "plato", "fairs": [544, 552], "sides": "LRRL"},
  {"donkey": "nettle", "fairs": [13, 35], "sides": "LR"},
  {"donkey": "duchess", "fairs": [67, 138], "sides": "LRL"}
]
