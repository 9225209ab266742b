{
  "transmitters": [
    {"name": "sheriff", "antenna": "north", "frequency_hz": 155010000, "power_dbm": 50},
    {"name": "roads", "antenna": "north", "frequency_hz": 155740000, "power_dbm": 47}
  ],
  "receivers": [
    {
      "name": "fire",
      "antenna": "top",
      "channel_hz": 154280000,
      "bandwidth_hz": 12500,
      "preselector": {"low_hz": 153000000, "high_hz": 157000000}
    }
  ],
  "couplings": [{"antennas": ["north", "top"], "isolation_db": 65}]
}
