{
  "grip": 0.7,
  "speeds_kmh": [60, 65, 70, 75, 80, 85, 90, 95, 100],
  "truck": {
    "drive_axles_m": [4.6, 5.95],
    "tare": { "mass_kg": 10500, "at_m": 2.4, "height_m": 1.1 },
    "hitch": { "kind": "fifth_wheel", "size": "90mm", "at_m": 5.1 }
  },
  "dollies": [
    {
      "eye": "50mm",
      "axles_m": [3.9, 5.2],
      "tare": { "mass_kg": 2600, "at_m": 4.2, "height_m": 0.8 },
      "hitch": { "kind": "fifth_wheel", "size": "90mm", "at_m": 4.5 }
    }
  ],
  "trailers": [
    {
      "name": "lead",
      "kingpin": "90mm",
      "tail_m": 9.6,
      "axles_m": [6.6, 7.9, 9.2],
      "tare": { "mass_kg": 6500, "at_m": 5.2, "height_m": 1.2 },
      "load": { "mass_kg": 14000, "at_m": 2.8, "height_m": 2.0 },
      "hitch": { "kind": "fifth_wheel", "size": "50mm", "at_m": 8.0 }
    },
    {
      "name": "tanker",
      "kingpin": "50mm",
      "tail_m": 11.2,
      "axles_m": [7.4, 8.7, 10.0],
      "tare": { "mass_kg": 7000, "at_m": 6.0, "height_m": 1.3 },
      "load": { "mass_kg": 24000, "at_m": 4.9, "height_m": 2.2 },
      "hitch": { "kind": "drawbar", "size": "50mm", "at_m": 11.0 }
    },
    {
      "name": "steel",
      "kingpin": "90mm",
      "tail_m": 12.6,
      "axles_m": [8.2, 9.5, 10.8],
      "tare": { "mass_kg": 7000, "at_m": 6.8, "height_m": 1.0 },
      "load": { "mass_kg": 25000, "at_m": 5.4, "height_m": 1.6 },
      "hitch": { "kind": "drawbar", "size": "50mm", "at_m": 12.2 }
    },
    {
      "name": "hay",
      "kingpin": "90mm",
      "tail_m": 12.6,
      "axles_m": [7.8, 9.1, 10.4],
      "tare": { "mass_kg": 7000, "at_m": 6.6, "height_m": 1.0 },
      "load": { "mass_kg": 17000, "at_m": 5.4, "height_m": 2.7 }
    }
  ]
}
