{
  "grip": 0.8,
  "truck": {
    "drive_axles_m": [4.6, 5.95],
    "tare": { "mass_kg": 10500, "at_m": 2.4, "height_m": 1.1 },
    "hitch": { "kind": "fifth_wheel", "size": "90mm", "at_m": 5.1 }
  },
  "dollies": [
    {
      "name": "single",
      "max_load_kg": 9000,
      "eye": "50mm",
      "axles_m": [2.8],
      "tare": { "mass_kg": 1500, "at_m": 2.5, "height_m": 0.8 },
      "hitch": { "kind": "fifth_wheel", "size": "90mm", "at_m": 2.75 }
    },
    {
      "name": "long",
      "count": 2,
      "eye": "50mm",
      "axles_m": [3.9, 5.2],
      "tare": { "mass_kg": 2600, "at_m": 4.2, "height_m": 0.8 },
      "hitch": { "kind": "fifth_wheel", "size": "90mm", "at_m": 4.5 }
    },
    {
      "name": "tri",
      "eye": "50mm",
      "axles_m": [3.5, 4.8, 6.1],
      "tare": { "mass_kg": 3400, "at_m": 4.4, "height_m": 0.8 },
      "hitch": { "kind": "fifth_wheel", "size": "90mm", "at_m": 4.75 }
    }
  ],
  "trailers": [
    {
      "name": "cattle",
      "kingpin": "90mm",
      "tail_m": 11.6,
      "axles_m": [7.2, 8.5, 9.8],
      "tare": { "mass_kg": 10000, "at_m": 6.0, "height_m": 1.6 },
      "load": { "mass_kg": 21000, "at_m": 4.9, "height_m": 2.6 },
      "hitch": { "kind": "drawbar", "size": "50mm", "at_m": 11.3 }
    },
    {
      "name": "steel",
      "kingpin": "90mm",
      "tail_m": 12.6,
      "axles_m": [8.2, 9.5, 10.8],
      "tare": { "mass_kg": 7000, "at_m": 6.8, "height_m": 1.0 },
      "load": { "mass_kg": 25000, "at_m": 5.4, "height_m": 1.6 },
      "hitch": { "kind": "drawbar", "size": "50mm", "at_m": 12.2 }
    },
    {
      "name": "hay",
      "kingpin": "90mm",
      "tail_m": 12.6,
      "axles_m": [7.8, 9.1, 10.4],
      "tare": { "mass_kg": 7000, "at_m": 6.6, "height_m": 1.0 },
      "load": { "mass_kg": 17000, "at_m": 5.4, "height_m": 2.7 },
      "hitch": { "kind": "drawbar", "size": "50mm", "at_m": 12.2 }
    }
  ]
}
