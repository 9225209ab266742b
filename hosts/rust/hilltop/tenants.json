{
  "transmitters": [
    {"name": "taxi", "antenna": "south", "frequency_hz": 156470000, "power_dbm": 44},
    {"name": "pager", "antenna": "south", "frequency_hz": 157200000, "power_dbm": 54}
  ],
  "couplings": [{"antennas": ["south", "top"], "isolation_db": 70}]
}
