{
  "glass": [{"nm": 400, "n": 1.561}, {"nm": 550, "n": 1.546}, {"nm": 700, "n": 1.539}],
  "materials": [
    {
      "name": "MgF2",
      "index": [{"nm": 400, "n": 1.384}, {"nm": 700, "n": 1.376}],
      "step_nm": 1, "min_nm": 10, "max_nm": 180
    },
    {
      "name": "SiO2",
      "index": [{"nm": 400, "n": 1.470}, {"nm": 550, "n": 1.460}, {"nm": 700, "n": 1.455}],
      "step_nm": 1, "min_nm": 10, "max_nm": 220
    },
    {
      "name": "Al2O3",
      "index": [{"nm": 400, "n": 1.665}, {"nm": 550, "n": 1.645}, {"nm": 700, "n": 1.637}],
      "step_nm": 2, "min_nm": 10, "max_nm": 180
    },
    {
      "name": "TiO2",
      "index": [
        {"nm": 400, "n": 2.54, "k": 0.002}, {"nm": 450, "n": 2.42, "k": 0.0005},
        {"nm": 550, "n": 2.32}, {"nm": 700, "n": 2.25}
      ],
      "step_nm": 0.5, "min_nm": 6, "max_nm": 140
    }
  ],
  "wavelengths_nm": [430, 450, 470, 490, 510, 530, 550, 570, 590, 610, 630, 650, 670],
  "angles_deg": [0, 15, 30],
  "tolerance_nm": 1,
  "max_reflection_percent": 0.75,
  "max_layers": 6
}
