[
  {"name": "Single coat", "layers": [{"material": "MgF2", "nm": 100}]},
  {"name": "Line A", "layers": [
    {"material": "MgF2", "nm": 80},
    {"material": "Al2O3", "nm": 30},
    {"material": "TiO2", "nm": 108},
    {"material": "Al2O3", "nm": 72},
    {"material": "SiO2", "nm": 110},
    {"material": "Al2O3", "nm": 160, "fixed": true}
  ]}
]
