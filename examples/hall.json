{
  "brief": {
    "title": "The Old Corn Exchange",
    "budget": 300,
    "price_per_meter": {"reflector": 15, "absorber": 10},
    "moves_per_day": 3,
    "rehearsals_per_day": 3,
    "limits": {"weak_below_db": 66, "echo_after_ms": 50, "echo_above_db": 57},
    "walls": [
      {"name": "the stage curtain", "from": {"x": 0, "y": 700}, "to": {"x": 0, "y": 1700}, "reflects_percent": 10},
      {"name": "the north wing", "from": {"x": 0, "y": 700}, "to": {"x": 800, "y": 600}, "reflects_percent": 20},
      {"name": "the south wing", "from": {"x": 0, "y": 1700}, "to": {"x": 800, "y": 1800}, "reflects_percent": 20},
      {"name": "the north windows", "from": {"x": 800, "y": 600}, "to": {"x": 3000, "y": 0}, "reflects_percent": 85},
      {"name": "the south brickwork", "from": {"x": 800, "y": 1800}, "to": {"x": 3000, "y": 2400}, "reflects_percent": 60},
      {"name": "the north apse", "from": {"x": 3000, "y": 0}, "to": {"x": 3500, "y": 700}, "reflects_percent": 90},
      {"name": "the clock wall", "from": {"x": 3500, "y": 700}, "to": {"x": 3500, "y": 1700}, "reflects_percent": 90},
      {"name": "the south apse", "from": {"x": 3500, "y": 1700}, "to": {"x": 3000, "y": 2400}, "reflects_percent": 90},
      {"name": "the north pillar", "from": {"x": 1900, "y": 760}, "to": {"x": 1900, "y": 860}, "reflects_percent": 50},
      {"name": "the south pillar", "from": {"x": 1900, "y": 1540}, "to": {"x": 1900, "y": 1640}, "reflects_percent": 50}
    ],
    "seats": [
      {"name": "A1", "at": {"x": 1073, "y": 800}},
      {"name": "A2", "at": {"x": 1093, "y": 1000}},
      {"name": "A3", "at": {"x": 1100, "y": 1200}},
      {"name": "A4", "at": {"x": 1093, "y": 1400}},
      {"name": "A5", "at": {"x": 1073, "y": 1600}},
      {"name": "B1", "at": {"x": 1358, "y": 700}},
      {"name": "B2", "at": {"x": 1385, "y": 900}},
      {"name": "B3", "at": {"x": 1398, "y": 1100}},
      {"name": "B4", "at": {"x": 1398, "y": 1300}},
      {"name": "B5", "at": {"x": 1385, "y": 1500}},
      {"name": "B6", "at": {"x": 1358, "y": 1700}},
      {"name": "C1", "at": {"x": 1640, "y": 600}},
      {"name": "C2", "at": {"x": 1673, "y": 800}},
      {"name": "C3", "at": {"x": 1693, "y": 1000}},
      {"name": "C4", "at": {"x": 1700, "y": 1200}},
      {"name": "C5", "at": {"x": 1693, "y": 1400}},
      {"name": "C6", "at": {"x": 1673, "y": 1600}},
      {"name": "C7", "at": {"x": 1640, "y": 1800}},
      {"name": "D1", "at": {"x": 2090, "y": 600}},
      {"name": "D2", "at": {"x": 2123, "y": 800}},
      {"name": "D3", "at": {"x": 2143, "y": 1000}},
      {"name": "D4", "at": {"x": 2150, "y": 1200}},
      {"name": "D5", "at": {"x": 2143, "y": 1400}},
      {"name": "D6", "at": {"x": 2123, "y": 1600}},
      {"name": "D7", "at": {"x": 2090, "y": 1800}},
      {"name": "E1", "at": {"x": 2368, "y": 500}},
      {"name": "E2", "at": {"x": 2408, "y": 700}},
      {"name": "E3", "at": {"x": 2435, "y": 900}},
      {"name": "E4", "at": {"x": 2448, "y": 1100}},
      {"name": "E5", "at": {"x": 2448, "y": 1300}},
      {"name": "E6", "at": {"x": 2435, "y": 1500}},
      {"name": "E7", "at": {"x": 2408, "y": 1700}},
      {"name": "E8", "at": {"x": 2368, "y": 1900}},
      {"name": "F1", "at": {"x": 2643, "y": 400}},
      {"name": "F2", "at": {"x": 2690, "y": 600}},
      {"name": "F3", "at": {"x": 2723, "y": 800}},
      {"name": "F4", "at": {"x": 2743, "y": 1000}},
      {"name": "F5", "at": {"x": 2750, "y": 1200}},
      {"name": "F6", "at": {"x": 2743, "y": 1400}},
      {"name": "F7", "at": {"x": 2723, "y": 1600}},
      {"name": "F8", "at": {"x": 2690, "y": 1800}},
      {"name": "F9", "at": {"x": 2643, "y": 2000}}
    ],
    "program": [
      {"performers": [{"name": "the soprano", "at": {"x": 500, "y": 1200}}]},
      {"performers": [{"name": "the cello", "at": {"x": 400, "y": 1000}, "level_db": 89}]},
      {"performers": [{"name": "the soprano", "at": {"x": 550, "y": 1400}}, {"name": "the piano", "at": {"x": 300, "y": 1100}, "level_db": 91}]},
      {"performers": [{"name": "the guitar", "at": {"x": 650, "y": 1200}, "level_db": 88}]},
      {"performers": [{"name": "the trumpet", "at": {"x": 300, "y": 900}, "level_db": 93}]},
      {"performers": [{"name": "the violin", "at": {"x": 500, "y": 950}}, {"name": "the cello", "at": {"x": 500, "y": 1450}, "level_db": 89}]},
      {"performers": [{"name": "the soprano", "at": {"x": 600, "y": 1200}}, {"name": "the piano", "at": {"x": 300, "y": 1400}, "level_db": 91}, {"name": "the trumpet", "at": {"x": 300, "y": 900}, "level_db": 92}]}
    ]
  }
}
